# Reviews

## 2027-01-08, at 2eb9bad

Three bugs, all in which sittings are chosen. I found no leak, shortened extra time, lost data, panic or
hole in access.

**Tried,** on the built server:

- About 8,500 random seasons of 40 changes, judged by a separate model: time away, lengths, handovers,
  `changed_pupils`, the reasons for being unplaced, and who moves or loses a place.
- Strangers, another class's teacher, a removed teacher, a repeated request, eight callers at once,
  kills, a change of zone, odd times, dates and titles, and a day that opened and closed in real time.
- Crowded schools of up to 5,000 pupils and 100,000 entries. The slowest change, new limits, took 8 s.

In the cases below, rooms have 30 seats, nobody has extra time, and exams are requested in the order
given, all for Monday 2035-06-04.

### Bug 1: removing one exam costs a pupil their sitting for another

**Input.** Three rooms, and only Monday, 09:00 to 13:00.

| Exam | Minutes | Class | Requested | Ann sits |
|-|-|-|-|-|
| Oral | 30 | Ann | 11:00 | 11:00 to 11:30 |
| Art | 60 | Ann, Bo | 10:30 | 11:30 to 12:30 |
| Bio | 120 | Ann, Cy | 10:00 | 09:00 to 11:00 |

Everyone is placed, and each exam needs one version. Then Oral's teacher deletes Oral.

**Right answer.** Ann still sits both Art and Bio. The change only frees time and a room, and her day
would still be safe with a wait in Oral's place. NOTES.md lets her other sittings move, but not be lost,
and README.md says that a pupil is unplaced "if there's no time or room at all".

**What it did.** It replied 204, moved her Art to 10:30, and left her unplaced for Bio, with
`no_free_time`. Neither rebooking the exams nor requesting Oral again gets her place back. Taking her
out of Oral's class does the same, and so does moving Oral to Tuesday if Bio's last day is Monday. If
Bio may use Tuesday, she sits it then, and its teacher has to write a second version.

### Bug 2: a class is unplaced for `no_room` while it waits, alone, in a room that it could use

**Input.** Two rooms, and only Monday, 09:00 to 13:00.

1. Maths, 60 minutes, for a class of three at 09:00, and for Cy and Di's class at 12:00. So Cy and Di
   wait from 09:55 to 12:00, in a room of their own.
2. Bio, 115 minutes, for Ed at 10:00. That takes the other room.
3. Art, 60 minutes, for Cy and Di's class at 10:30.

**Right answer.** They sit Art from 10:30 to 11:30 where they're waiting, which moves no sitting and
nobody else. README.md says that "pupils sit at the time that their teacher asked for if they can". If
Cy is the class's only pupil, that's just what he gets.

**What it did.** Both are unplaced for Art with `no_room`, and it needs no copies. Rebooking each exam
changes nothing.

### Bug 3: time away costs a version that the new timetable doesn't need

**Input.** Three rooms, and Monday and Tuesday, 09:00 to 16:00.

| Exam | Minutes | Class | Requested | Ann sits |
|-|-|-|-|-|
| Maths | 60 | Ann | 10:00 | 10:00 to 11:00 |
| Art, with `max_wait_minutes` 0 | 45 | Ann, Bo | 10:00 | 11:00 to 11:45 |
| Bio | 45 | Ann, Bo | 09:15 | 09:15 to 10:00 |

Each needs one version. Then Ann is marked away from 09:00 to 10:15. She now sits Bio from 10:15 to
11:00, Art as before, and Maths from 11:45.

**Right answer.** Art still needs one version. Bo leaves it at 10:45, and Ann is supervised from 10:15
until she starts it, with no waiting. NOTES.md says that a sitting "keeps its version if it can still be
supervised within `max_wait_minutes`". This isn't its open question, since no time would have to change.

**What it did.** Ann gets version 2, and Art's `versions_needed` is 2. Rebooking doesn't win it back.

### For the owner to decide

These follow README.md and NOTES.md, but could hurt someone.

- **Should every change say whose timetables it changed?** Only limits and time away do. In bug 1, Ann's
  Art moves an hour earlier and the reply is a bare 204. With the timetable that she was handed, she
  would miss it, and arrive as Bo leaves.
- **May time away cost a sitting that it doesn't overlap?** Take two rooms, and only Monday, 09:00 to
  12:00. Maths is at 09:00 for Ann and Bo, and at 11:00 for a class of three. Art is at 09:00 for Fay.
  Both last an hour. Marking Ann away from 10:30 to 12:00 leaves her unplaced for her 09:00 Maths, since
  she can't wait, and another version would need another room. The reply only lists her as changed.
