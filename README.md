# Exam sittings without leaks

This is an HTTP service that books one school's exams. When pupils can't all take an exam at once, those
who go first could tell the others what's in it. The service arranges each day so that they can't, and
tells the teacher how many different papers to write and how many copies to print.

The exams officer enters the rooms, the exam days, the pupils and their classes. Teachers then request
a time for each class. The service books every pupil, allowing for clashes with other exams, extra time,
rest and time out of school.

- A **sitting** is the time and the room in which one pupil takes one exam.
- A **version** is one set of questions for an exam. Pupils who could hear about one need another.
- A **wait** is time that a pupil spends in a supervised room, outside any sitting, so that they can't
  tell or hear what's in a version. Early sitters are kept until the others have been called in, or late
  sitters are called in before the others leave.

A pupil sits at the time that their teacher asked for if they can, even if that takes another version.
Otherwise they get an **alternative sitting** at another time. Pupils share a version wherever waits can
keep it secret. A pupil for whom there's no time or room at all is listed as **unplaced**.

## Run it

Build the server, and start it:

    stet build
    OFFICER_NAME=officer OFFICER_PASSWORD='a long password' SCHOOL_ZONE=Europe/London tmp/main

The first two settings create the exams officer's account. Times are on the clock of `SCHOOL_ZONE`,
which is UTC by default. The server listens on `HOST` and `PORT`, by default 127.0.0.1:8080, and keeps
its data in the folder `DATA`, by default data/.

In another terminal, enter a small school and request two exams. Ann, who has 20% extra time, is down
for both maths and art at nine:

```sh
token=$(curl -s 127.0.0.1:8080/login --json '{"name":"officer","password":"a long password"}' |
  sed 's/.*"token":"\([^"]*\)".*/\1/')
api() { curl -s -w '\n' -X "$1" "127.0.0.1:8080$2" -H "Authorization: Bearer $token" ${3:+--json "$3"}; }

api PUT /rooms/hall '{"seats":100}'
api PUT /rooms/lab '{"seats":20}'
api PUT /days/2035-06-04 '{"opens":"09:00","closes":"16:00"}'
api PUT /pupils/ann '{"name":"Ann","extra_time_percent":20}'
api PUT /pupils/bo '{"name":"Bo","extra_time_percent":0}'
api PUT /classes/maths '{"teachers":[],"pupils":["ann"]}'
api PUT /classes/art '{"teachers":[],"pupils":["ann","bo"]}'
api POST /exams '{"title":"Maths","minutes":60,"requests":[{"class":"maths","date":"2035-06-04","start":"09:00"}]}'
api POST /exams '{"title":"Art","minutes":60,"requests":[{"class":"art","date":"2035-06-04","start":"09:00"}]}'
api GET /pupils/ann/timetable
```

The reply to the request for art tells its teacher to write one version, and print two copies:

```json
"versions_needed":1,"copies_needed":2,"versions":[{"version":1,"copies":2}]
```

The last reply is Ann's timetable, which shows why one is enough. Bo sits art at nine. Ann sits maths
until 10:12, waits under supervision, and sits art from 10:15 to 11:27, so she can't hear about it first.

## Routes

| Route | Who | Body or reply |
|-|-|-|
| `POST /login` | anyone | `name`, `password`. Returns a bearer `token` |
| `POST /logout`, `PUT /password` | signed in | The second takes `old_password`, `new_password` |
| `POST`, `GET /teachers`; `DELETE /teachers/:id` | officer | `name`, `password`. Returns the `id` |
| `PUT`, `DELETE /rooms/:id` | officer | `seats` |
| `PUT`, `DELETE /days/:date` | officer | `opens`, `closes`: when exams can be held and supervised |
| `PUT`, `DELETE /pupils/:id`; `GET /pupils` | officer | `name`, `extra_time_percent` |
| `PUT`, `DELETE /classes/:id` | officer | `teachers` and `pupils`, as lists of ids |
| `PUT /limits`; `PUT`, `DELETE /pupils/:id/limits` | officer | `rest_minutes`, `daily_minutes`. See "Rest and daily limits" |
| `PUT`, `DELETE /pupils/:id/away/:date` | officer | `start`, `end`. See "Time away" |
| `GET /rooms`, `GET /days`, `GET /limits` | signed in | |
| `GET /classes`, `GET /classes/:id` | its teachers | |
| `POST /exams`; `PUT`, `DELETE /exams/:id` | a teacher of all its classes | See "Requesting an exam" |
| `POST /exams/:id/rebook` | a teacher of all its classes | No body. See "Asking for a better plan" |
| `GET /exams`, `GET /exams/:id` | a teacher of any of its classes | The list of exams, and one exam's report |
| `GET /pupils/:id/timetable` | their teachers | Their sittings, supervised waits and time away |
| `GET /pupils/:id/limits` | their teachers | The limits in force for them |
| `GET /days/:date/timetable` | officer | Who is in each room, and when |
| `GET /healthz` | anyone | |

The officer may also do all that a teacher may. Rooms, pupils and classes have the school's own ids,
of up to 40 letters, digits, hyphens and underscores. An error has an `error` code, a `message`, and
for bad input a `field`.

## Requesting an exam

Enter the rooms and the days before any exams, since a plan that's been made doesn't improve unasked.

An exam has a `title`, its `minutes`, and `requests`, with a `class`, a `date` and a `start` for each
class. It may have a `last_day` for alternative sittings, which by default is a week after the last
request. It may also have `max_wait_minutes`, which is the most waiting that it may add to a pupil's
day. Without that, a wait can take hours.

The reply is the exam's report, which adds these fields:

- `versions_needed` and `copies_needed` are the totals, and `versions` has the copies of each version.
- `sittings` has each pupil's date, times, room and version.
- `clashes` says who is in another exam at the requested time, and when.
- `limited` says who has no clash, but would break a `limit` at the requested time, on a day that hasn't
  opened. That's `daily` if they'd break that one, and otherwise `rest`.
- `unplaced` says who has no sitting, because of `no_day_left`, `no_free_time`, `needs_rest` (each of
  their free times would break a limit) or `no_room`.

When an exam is booked, waiting never costs one of its pupils their requested time. A class that's
waiting can sit another exam in the same room, at its requested time, if nobody else is waiting there.

**Each exam needs papers of its own.** Every exam's versions count from 1, and the service can't tell
that a new exam reuses a paper that has been sat.

## Changing things later

### What a change does to the timetable

A change to the school's records books the pupils it affects again, and tries the unplaced ones again.
It doesn't improve on other bookings, since timetables may have been handed out.

- If an exam is deleted or moved, or a pupil leaves its class, their other sittings that day cost them
  no place and no new version, so long as those could all stay with waiting. That needs a room, and
  keeps to `max_wait_minutes`. They go back to their class's time where that costs neither.
- If a room is removed or made smaller, its pupils only change rooms, so long as others are free to
  take them. The rest are booked again.

### Asking for a better plan

After adding a room, say, send `POST /exams/:id/rebook`. That books afresh the exam's sittings on days
that haven't opened. The new plan is kept only if this exam needs fewer versions, no other needs more,
and everyone who had a sitting for any exam still has one. A version that's sat only by pupils who had
been unplaced for its exam isn't counted. If the plan isn't kept, nothing changes. Either way, the reply
is 200 with the exam's report.

### Once an exam has begun

An exam has begun once a day with one of its sittings has opened. From then on, only these things are
allowed, and any other change or removal gets 409 `exam_has_begun`:

- Its title or last day can be changed, and a better plan can be asked for.
- Requests for days that haven't opened can be added, moved or dropped, which books afresh its sittings
  on such days. Send the other requests, `minutes` and `max_wait_minutes` unchanged. A pupil with a
  sitting on an opened day keeps it, and gets no other.
- The officer can remove it, once every day with one of its sittings is over.

## Rest and daily limits

The officer can set two limits, for the whole school or for one pupil.

- `rest_minutes` (0 to 240) is the least time from the end of a pupil's sitting to the start of their
  next that day. Supervised waiting counts as rest, and a rest that has to be supervised is an ordinary
  wait, with a seat and within `max_wait_minutes`.
- `daily_minutes` (1 to 1440) is the most that their sittings on one day add up to, with extra time but
  without waits. Their only sitting of a day is allowed however long it is.

A school starts with 0 and 1440, which change nothing. A pupil's own limits replace the school's, until
they or the pupil are deleted. Limits come before a requested time, and before saving a version.

New limits apply to days that haven't opened. Only pupils whose timetables break them are rebooked, and
of two requested times that can't both stay, the later one moves. Looser limits move nobody. Either
way, unplaced pupils are tried again. The reply has the limits now in force, and `changed_pupils`,
whose timetables need reprinting. Check the exams' reports too, since tighter limits can cost versions,
or leave pupils unplaced, without a warning.

## Time away

A pupil may have one time away on each exam day, from `start` to `end`, which may be outside the day's
hours. It can be set, replaced or deleted until the day opens, and after that gets 409 `day_has_opened`.
Their timetable lists it under `away`, until it, the pupil or the day is removed.

No sitting or wait overlaps it, though one may end as they leave or start as they're back. A pupil who
is away isn't supervised, and that time doesn't count as free in the reason for being unplaced.

A sitting that new time away overlaps is booked again. The pupil's other sittings keep their times if
there's room, and their versions if the finished day can supervise them within `max_wait_minutes`. One
that loses its supervision may need a new wait or another version, so check the exams' reports. Nobody
else's sitting moves. Shortening or deleting time away moves nobody back. Unplaced pupils are always
tried again, and the reply's `changed_pupils` has everyone whose sittings or waits changed.

## What to watch for

- **Only limits and time away say whose timetables changed.** Any other change may move a pupil, even to
  an earlier time, without saying so. Deleting an exam is one. Reprint the timetables afterwards.
- **Time away can cost a sitting that it doesn't overlap.** If the pupil can no longer wait, and there's
  no room for another version, they're moved or unplaced. The reply only lists them as changed.
- **Rebooking only keeps a plan that saves a version.** It discards one that would place more pupils on
  as many versions. Changing the exam's `max_wait_minutes` books it afresh whatever comes of it.
- **Less extra time can cost a version.** The pupil goes back to their class's requested time, even if
  that needs another paper. Its teacher isn't told, and rebooking may not win it back.

NOTES.md has the finer rules, and the top of src/main.stet has a map of the code.

## What's proved, checked and tested

The planner isn't proved. Its work is checked on every change, which isn't saved if a check fails.

**Checked on every change, by checks that are proved.** These rules hold of a new school, and any
change that passes the checks keeps them true of the whole saved season. src/promises.stet has their
exact wording.

- No paper leaks. A version is used on one day only. Once anyone who has seen it is unsupervised,
  everyone who has yet to sit it is supervised until they start.
- A pupil who has seen a version is never in a room, or at its door, with one who has yet to sit it.
- Every sitting and wait is within its day's hours.
- Nobody sits an exam twice, or is in two places at once.
- On days that aren't over, every sitting has the pupil's full extra time. No room holds more pupils
  than it has seats, or mixes a sitting with another or with pupils who are waiting.
- On days that haven't opened, every pupil has their rest, and nobody with more than one sitting is
  over their daily limit.
- No sitting or wait overlaps its pupil's time away, so nobody who is away counts as supervised.
- A change that gives a pupil time away, or replaces it, leaves every other pupil's sittings with the
  same times, rooms and versions.
- A change that removes a room leaves every sitting with the same times and version, on each day when
  another room with at least as many seats stood empty throughout.
- An exam that has begun is never removed by a teacher, or while one of its sittings is on a day that
  isn't over.

Those proofs have limits:

- They don't promise anyone a sitting, or a teacher the fewest versions.
- A pupil counts as supervised during any booked sitting or wait, and is assumed not to talk then.
- They're about what's saved now, so they leave out days that have been removed. It's only tested that
  what you send is saved correctly, that a day opens and closes at the right time in `SCHOOL_ZONE`, and
  that its timetable is fixed once it opens.
- They assume that Stet's store works correctly, and that the clock never goes back. They don't cover
  bookings that were saved before a check was added.

**Proved of an exam's report,** apart from writing it out as JSON:

- Each sitting that it lists is a saved one, and everyone who has a saved sitting is listed.
- `unplaced` has just the enrolled pupils who have no sitting, once each. So in a season that keeps
  the rules above, every enrolled pupil is listed exactly once, with a sitting or as unplaced.
- `versions` has one line for each version that's sat, and `versions_needed` is how many there are.
  A line has one copy for each sitting of its version, and they add up to `copies_needed`.

It's also proved that a pupil's extra time is worked out correctly, rounded up to a whole minute.

**Checked whenever a better plan is asked for.** The check that nobody loses their place in any exam is
proved. The check that this exam needs fewer versions, and no other needs more, is only tested. Other
changes have neither check. Removing one exam can still cost a place or a version in another, if it was
a pupil's supervision and they can't wait instead.

**Checked on every change, by checks that are only tested.**

- A day that has opened doesn't change, and can't be removed until it's over and its exams are gone.
  So a version that has been sat is never given out on another day.
- Only the officer changes the school's records, limits and time away, and the records stay within
  their quotas.

**Only tested.** The planner doesn't try every plan, so a crowded season may use more versions, or place
fewer pupils, than the best one would. All of the following is tested, and not proved:

- *Booking.* The planner's work passes the checks, so a valid request is accepted, and only enrolled
  pupils get sittings. Nobody is unplaced while a room stands empty at a time that suits them, unless
  they'd meet other pupils at its door. The tests also cover which sittings are chosen.
- *Waiting.* An exam's waits cost none of its pupils their requested time, and keep to
  `max_wait_minutes`. Late sitters are called in five minutes before the early ones are let go. A class
  can sit an exam where it's waiting.
- *What a change keeps.* A canceled sitting costs its pupil no other that could have stayed. Pupils who
  lose a seat only change rooms when there's space but no empty room, or their room is only made smaller.
  New limits and time away move just the sittings, and cost just the versions, that are described above.
  Deleting time away moves nobody.
- *Days that have opened.* An exam that has begun allows just the changes that are listed above, and time
  away can't change once its day opens. An opened day that breaks new limits holds nothing up.
- *Replies.* The clashes, `limited`, the reasons for being unplaced, `changed_pupils`, and the personal
  and daily timetables agree with the bookings.
- *Access.* Each caller can see and change just what the routes allow. No reply tells a teacher the name
  of a pupil they don't teach, or the title of an exam that none of their pupils sits.
- *Saved data.* Bookings survive crashes and simultaneous requests, and time away is removed with its
  pupil or day. The server copes with the largest season, of 5,000 pupils with 20 exams each.

`stet prove` checks the proofs, and `stet test --scripts` runs the tests. Those in src/scenes call a
simulated server, and test/run.stet calls the built one. Those in src/seasons play random seasons, which
change the school's records and exams and ask for better plans. After each step, a minute-by-minute model
of gossip and rooms judges the bookings, and the reports and timetables are compared with them. Other
random schools have one busy day. Whenever a change there costs a time, a sitting or a version, the test
looks for a simple timetable that would have kept it.
