# Reviews

## 2027-01-08, at 2eb9bad

Three bugs, all in which sittings are chosen. I found no leak, shortened extra time, lost data, panic or
hole in access.

**Tried,** on the built server:

- About 8,500 random seasons of 40 changes, judged by a separate model: time away, lengths, handovers,
  `changed_pupils`, the reasons for being unplaced, and who moves or loses a place.
- Strangers, another class's teacher, a removed teacher, a repeated request, eight callers at once,
  kills, a change of zone, odd times, dates and titles, and a day that opened and closed in real time.
- Crowded schools of up to 5,000 pupils and 100,000 entries. The slowest change, new limits, took 8 s.

In the cases below, rooms have 30 seats, nobody has extra time, and exams are requested in the order
given, all for Monday 2035-06-04.

### Bug 1: removing one exam costs a pupil their sitting for another

**Input.** Three rooms, and only Monday, 09:00 to 13:00.

| Exam | Minutes | Class | Requested | Ann sits |
|-|-|-|-|-|
| Oral | 30 | Ann | 11:00 | 11:00 to 11:30 |
| Art | 60 | Ann, Bo | 10:30 | 11:30 to 12:30 |
| Bio | 120 | Ann, Cy | 10:00 | 09:00 to 11:00 |

Everyone is placed, and each exam needs one version. Then Oral's teacher deletes Oral.

**Right answer.** Ann still sits both Art and Bio. The change only frees time and a room, and her day
would still be safe with a wait in Oral's place. NOTES.md lets her other sittings move, but not be lost,
and README.md says that a pupil is unplaced "if there's no time or room at all".

**What it did.** It replied 204, moved her Art to 10:30, and left her unplaced for Bio, with
`no_free_time`. Neither rebooking the exams nor requesting Oral again gets her place back. Taking her
out of Oral's class does the same, and so does moving Oral to Tuesday if Bio's last day is Monday. If
Bio may use Tuesday, she sits it then, and its teacher has to write a second version.

### Bug 2: a class is unplaced for `no_room` while it waits, alone, in a room that it could use

**Input.** Two rooms, and only Monday, 09:00 to 13:00.

1. Maths, 60 minutes, for a class of three at 09:00, and for Cy and Di's class at 12:00. So Cy and Di
   wait from 09:55 to 12:00, in a room of their own.
2. Bio, 115 minutes, for Ed at 10:00. That takes the other room.
3. Art, 60 minutes, for Cy and Di's class at 10:30.

**Right answer.** They sit Art from 10:30 to 11:30 where they're waiting, which moves no sitting and
nobody else. README.md says that "pupils sit at the time that their teacher asked for if they can". If
Cy is the class's only pupil, that's just what he gets.

**What it did.** Both are unplaced for Art with `no_room`, and it needs no copies. Rebooking each exam
changes nothing.

### Bug 3: time away costs a version that the new timetable doesn't need

**Input.** Three rooms, and Monday and Tuesday, 09:00 to 16:00.

| Exam | Minutes | Class | Requested | Ann sits |
|-|-|-|-|-|
| Maths | 60 | Ann | 10:00 | 10:00 to 11:00 |
| Art, with `max_wait_minutes` 0 | 45 | Ann, Bo | 10:00 | 11:00 to 11:45 |
| Bio | 45 | Ann, Bo | 09:15 | 09:15 to 10:00 |

Each needs one version. Then Ann is marked away from 09:00 to 10:15. She now sits Bio from 10:15 to
11:00, Art as before, and Maths from 11:45.

**Right answer.** Art still needs one version. Bo leaves it at 10:45, and Ann is supervised from 10:15
until she starts it, with no waiting. NOTES.md says that a sitting "keeps its version if it can still be
supervised within `max_wait_minutes`". This isn't its open question, since no time would have to change.

**What it did.** Ann gets version 2, and Art's `versions_needed` is 2. Rebooking doesn't win it back.

### For the owner to decide

These follow README.md and NOTES.md, but could hurt someone.

- **Should every change say whose timetables it changed?** Only limits and time away do. In bug 1, Ann's
  Art moves an hour earlier and the reply is a bare 204. With the timetable that she was handed, she
  would miss it, and arrive as Bo leaves.
- **May time away cost a sitting that it doesn't overlap?** Take two rooms, and only Monday, 09:00 to
  12:00. Maths is at 09:00 for Ann and Bo, and at 11:00 for a class of three. Art is at 09:00 for Fay.
  Both last an hour. Marking Ann away from 10:30 to 12:00 leaves her unplaced for her 09:00 Maths, since
  she can't wait, and another version would need another room. The reply only lists her as changed.

## 2027-01-08, a second review, at 1fdc969

Two more bugs, both in which sittings are chosen, and both seen on the built server.

**Tried,** where the first review didn't:

- About 21,000 random exams with several classes, each booked with and without waiting, and about 15,000
  random changes that replace a room with an equal one or take extra time away.
- 300 random weeks on a simulated clock, in which days open and close between the changes, judged by a
  separate model. No opened day changed, no version was used on two days, and no `day_under_way` was
  needless. Deleting an exam is also refused if the request is still queued as its day opens.
- Data saved by three earlier builds, a second server on one folder, a linked folder, and damaged files.
  A journal that's cut short after a kill loses what was cut, with only a line in the log. That's the
  store's way, and after a clean stop the server refuses to start instead.
- Odd names and passwords, old tokens, the officer removing their own account, a repeated idempotency
  key across a kill, and the years 0 and 9999.
- An exam for 100 classes at staggered times, and a whole year for 1,500 pupils. The slowest change
  took 5 s. A clashing exam for 5,000 pupils, some too long for any day, took 12 s with 190 days to
  choose from. With 1,000 days it got 413 `over_memory`, which I don't count, as no school has that.

Rooms below have 30 seats, and every request is for Monday 2035-06-04.

### Bug 4: one class's wait costs another class of the same exam its time, or its place

**Input.** Two rooms, and only Monday, 09:00 to 13:00. Nobody has extra time. The school's only exam
lasts 60 minutes, and is requested for five separate classes of 30, listed in this order: A at 09:00,
B at 12:00, C at 09:30, D at 10:30 and E at 11:00.

**Right answer.** Every class sits when it asked to, since no more than two overlap. That takes three
versions and no waiting. NOTES.md says that "a class's requested time comes before saving a version".
The service gives that answer if the requests are listed in order of time, or `max_wait_minutes` is 0.

**What it did.** B waits from 09:55 to 12:00 to share A's version, which takes up a room. C is moved to
12:00, and all 30 pupils of E are unplaced with `no_room`. It still needs three versions, and rebooking
changes nothing.

Three classes are enough to lose a requested time. With just A at 09:00, B at 14:00 and C at 09:30, on a
day that closes at 16:00, B waits for four hours and C is moved to 10:00, which saves no version. About
one in twenty of the random exams, which had one to three rooms, lost a requested time to waiting.

### Bug 5: removing a room leaves a pupil unplaced, though an equal room is empty all day

**Input.** The rooms hall and lab, and only Monday, 09:00 to 13:00. Ann and Cy have 25% extra time, and
Bo has none. Class x is Ann and Bo, and class y is Cy.

1. Art, 60 minutes, for x at 11:30.
2. Bio, 120 minutes, for y at 11:00 and x at 09:30. Ann and Cy sit it in the lab from 09:00 to 11:30,
   and Bo in the hall from 09:30. Everyone is placed, with one version of each exam.
3. The officer adds a third room, which stays empty, and then deletes the lab.

**Right answer.** Everyone still has a sitting, since the same timetable fits with the new room in the
lab's place. README.md says that a pupil is unplaced "if there's no time or room at all". Unlike bug 1,
no exam is dropped, and it's another pupil's new sitting that takes the place.

**What it did.** It replied 204, moved Cy to 09:30 in the new room, and left Ann unplaced for Bio with
`no_room`. Rebooking changes nothing. If Tuesday is an exam day, she sits Bio then with a second version,
until it's rebooked.

### For the owner to decide

These follow README.md and NOTES.md, but could hurt someone.

- **Should rebooking keep a plan that places more pupils with as many versions?** It only keeps one that
  saves a version. After bug 5, booking Bio afresh places Ann at no cost, but rebooking throws that plan
  away. The teacher can get it by inventing a change, such as a `max_wait_minutes` of 1439.
- **May less extra time cost a version?** Take three rooms, and only Monday, 09:00 to 13:00. Ann and Bo
  have 25% extra time, Maths at 11:00 and then Art at 12:00, of 60 minutes each. Both sit Art at 09:45.
  Taking Ann's extra time away moves her Art to the requested 12:00, on a second version that rebooking
  doesn't win back. Its teacher isn't told.
