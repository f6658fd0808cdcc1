# Notes

## What must always hold
1. Nobody sits a version after unsupervised time in which they could have heard about it. Once anyone
   who has seen it is unsupervised, every unsupervised pupil may hear of it.
2. Pupils are only supervised in their sittings and waits, which lie within their day's hours, and
   never overlap their time away. So a version is used on one day only.
3. A pupil who has seen a paper never shares a room with one who has yet to sit it.
4. Extra time is never shortened to make a booking fit, whatever the limits are.
5. Every enrolled pupil has exactly one sitting for each exam, or is listed as unplaced, and the copies
   of each version add up to one for every pupil who sits it.
6. Nobody is booked into two places at once, and no room holds more pupils than it has seats. A room
   holds one sitting (one version with one start time), or else pupils who are waiting, even if that
   leaves pupils unplaced.
7. What has been sat stays on record, so a version that's out is never given to anyone on another day.
   Once a day has opened, its timetable doesn't change, and it's kept for as long as its exams are. An
   exam with a sitting on such a day has begun, and is never removed by a teacher, or while one of its
   sittings is on a day that isn't over.
8. On every day that hasn't opened, every pupil has their rest, and nobody with more than one sitting
   is over their daily limit.
9. When an exam is booked, waiting to save a version never costs one of its pupils their requested
   time: whoever would get it with `max_wait_minutes` 0 gets it. That's among the pupils who are booked
   together. A class keeps its wait when a pupil enrolls later, even if that costs the pupil their time.
10. Asking for a better plan never costs a pupil their place, or any exam an extra version, other than
    one that's sat only by pupils who had been unplaced for it.
11. Marking one pupil away never moves another pupil's sitting, or changes its room or version.
12. Removing a room never costs a sitting or a version on a day when another room, at least as large,
    stands empty throughout.

## Other rules

### Supervision
- Pupils under supervision don't talk, so one who is waiting may share a room with one who has been free.
- There are supervisors for every room and every walk between rooms, and a walk takes no time.
- Late sitters are called in five minutes before the early ones are let go, or as long before as a
  shorter exam allows.

### Booking an exam
- Exams are booked in the order that they're requested, and a new one never moves a booked sitting.
- A pupil who is in several of an exam's classes goes with the first one listed.
- Where two classes share a version, the smaller class waits. A pupil who is booked later gets the
  version in use that needs the least waiting.
- If a wait would cost a requested time, the exam's pupils wait only in rooms that those times leave
  free, and only if that places more of them or saves a version.
- Pupils who share a requested time sit in the room where they're waiting, if nobody else would be
  waiting there. If they're only part of their group, they first try to join the rest. One who finishes
  early needs another room to go on waiting in. For an alternative sitting, only a pupil who is waiting
  alone can use that room.
- An alternative sitting falls between the exam's first requested day and its last day, so it may be
  earlier than the pupil's class. It starts on a multiple of five minutes, as the day opens, or with
  another sitting of that paper, even for a pupil who is back from time away at 10:22. On each day, the
  time with the least waiting is chosen.
- A pupil keeps an alternative sitting even if their requested time's room is freed later in the same
  change, by pupils who sit an exam in place of waiting there.
- A version keeps its number, so the numbers can have a gap once a version is no longer needed.

### What a change keeps
- Changing more than an exam's title or last day books afresh its sittings on days that haven't opened.
  If a change of class gives a pupil another requested time, they're booked again, unless their day is
  over.
- If a change cancels one of a pupil's sittings, their others that day are booked again, and so may
  move. But they stay as they were, if they all can with waiting, where booking them again would lose
  one, need another version, give up a requested time, or move one to a day that wasn't requested.
  Other pupils keep theirs, even a wait or a version that's no longer needed.
- A sitting that has stayed like that still goes back to its class's time, if no other has to move and
  the exam has a version for it. An exam that's moved is booked after that, like a new one.
- A pupil who loses a seat keeps their times and versions only if all their bookings that day find a
  room. Those with the most extra time choose first, and a wait may be split between rooms.
- When a pupil's day breaks new limits, their requested times stay, from the earliest on, if they fit
  with those that have stayed. Their other sittings that day are booked again, even earlier ones.
- A sitting that new time away doesn't overlap keeps its time, even if it's an alternative one or that
  costs a version, and its room wherever the rules allow. Where time away breaks into a run of sittings
  and waits, the pupil keeps only the waiting in that run that's still needed.
- A sitting that stays through new limits or time away, but needs supervising before or after, has that
  arranged again. So it may get another room, wait or version, and it moves after all if there's no room
  for any of those.
- Rebooking an exam tries just one new plan, which may move its pupils' other sittings, and place pupils
  who were unplaced. So the exam may end with as many versions as it had, or more, if the ones that it
  saves are made up for by new ones for its own unplaced pupils.

### Days that have opened
- A booked pupil counts as having sat the exam, and a resit is a new exam, with a new paper.
- While a day is open, a change that would affect its bookings is refused with `day_under_way`. A
  sitting on an opened day stays even if a change leaves it outside its exam's dates.
- Once an exam has begun, its requests may be reordered, and a new one for an opened day gets
  `exam_has_begun`. A day that has been removed doesn't count as opened, so a change to the requests
  has to move or drop any for that day.
- A past day keeps the ids of removed pupils and exams, but not a removed exam's title or a removed
  pupil's time away.
- A day's hours can't include a change of the clocks. The server won't start in a zone where those of
  a day that isn't over would.
- After a start with another `SCHOOL_ZONE`, a day that wasn't over counts as open whenever it's open on
  either clock. Saving it again before then puts it on the new clock alone.
- The machine's clock is trusted. If it's set back, a day that had opened can be changed again.

### Records and access
- A pupil's own limits replace both of the school's, even if they're looser. Deleting them gets 200
  even if the pupil had none.
- `limited` goes by the timetable and limits as they are now. So once limits are loosened, a pupil whom
  they had moved is no longer listed, though they're still not with their class.
- Removing a pupil or a teacher takes them out of their classes, and removing a class withdraws its
  pupils from its exams. Those can then be changed by a teacher of all their remaining classes.
- A pupil or a class that's given an old id inherits its sittings or exams, so ids mustn't be reused.
- A teacher sees their pupils' whole timetables, with other teachers' exams. Extra time isn't private: a
  teacher of one of an exam's classes sees the ids, times and clashes of all its pupils, and the room
  that an exam is given can show that another is still in use.
- The quotas are 200 rooms of up to 2,000 seats, 5,000 pupils with up to 1,000% extra time, 2,000
  classes of up to 50 teachers, 1,000 days, 5,000 exams of up to 100 classes, and 100,000 pupils'
  entries for exams that aren't over, past which a change gets 409 `over_quota`. Teachers have no quotas
  of their own, so one can use up the school's, or slow down every change.
