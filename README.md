# Exam sittings without leaks

An HTTP service that books one school's exams around pupils' clashes, extra time, rest and time away,
and tells each teacher how many versions to write and how many copies to print.

Pupils sit at the time that their teacher asked for if they can, and otherwise get an alternative
sitting. They share a version if supervision can keep it secret: early sitters are kept until the
others have been called in, or late sitters are called in before the others leave. Failing that they
get another version, and if there's no time or room at all, they're listed as unplaced. When an exam
is booked, waiting never costs one of its pupils their requested time. A class that's waiting can sit
another exam in the same room, at its requested time, if nobody else is waiting there.

## Run it

    stet build
    OFFICER_NAME=officer OFFICER_PASSWORD='a long password' SCHOOL_ZONE=Europe/London tmp/main

The first two settings create the exams officer's account. Times are on the clock of `SCHOOL_ZONE`
(default UTC). `HOST` and `PORT` default to 127.0.0.1:8080, and the data is kept in the folder `DATA`
(default data/).

Here Ann, who has 20% extra time, has two exams at nine:

```sh
token=$(curl -s 127.0.0.1:8080/login --json '{"name":"officer","password":"a long password"}' |
  sed 's/.*"token":"\([^"]*\)".*/\1/')
api() { curl -s -w '\n' -X "$1" "127.0.0.1:8080$2" -H "Authorization: Bearer $token" ${3:+--json "$3"}; }

api PUT /rooms/hall '{"seats":100}'
api PUT /rooms/lab '{"seats":20}'
api PUT /days/2035-06-04 '{"opens":"09:00","closes":"16:00"}'
api PUT /pupils/ann '{"name":"Ann","extra_time_percent":20}'
api PUT /pupils/bo '{"name":"Bo","extra_time_percent":0}'
api PUT /classes/maths '{"teachers":[],"pupils":["ann"]}'
api PUT /classes/art '{"teachers":[],"pupils":["ann","bo"]}'
api POST /exams '{"title":"Maths","minutes":60,"requests":[{"class":"maths","date":"2035-06-04","start":"09:00"}]}'
api POST /exams '{"title":"Art","minutes":60,"requests":[{"class":"art","date":"2035-06-04","start":"09:00"}]}'
api GET /pupils/ann/timetable
```

She sits maths until 10:12, waits under supervision, and sits art from 10:15 to 11:27. So art needs
one version, in two copies.

## Routes

| Route | Who | Body or reply |
|-|-|-|
| `POST /login` | anyone | `name`, `password`. Returns a bearer `token` |
| `POST /logout`, `PUT /password` | signed in | The second takes `old_password`, `new_password` |
| `POST`, `GET /teachers`; `DELETE /teachers/:id` | officer | `name`, `password`. Returns the `id` |
| `PUT`, `DELETE /rooms/:id` | officer | `seats` |
| `PUT`, `DELETE /days/:date` | officer | `opens`, `closes`: when exams can be held and supervised |
| `PUT`, `DELETE /pupils/:id`; `GET /pupils` | officer | `name`, `extra_time_percent` |
| `PUT`, `DELETE /classes/:id` | officer | `teachers` and `pupils`, as lists of ids |
| `PUT /limits`; `PUT`, `DELETE /pupils/:id/limits` | officer | `rest_minutes`, `daily_minutes`. See below |
| `PUT`, `DELETE /pupils/:id/away/:date` | officer | `start`, `end`. See below |
| `GET /rooms`, `GET /days`, `GET /limits` | signed in | |
| `GET /classes`, `GET /classes/:id` | its teachers | |
| `POST /exams`; `PUT`, `DELETE /exams/:id` | a teacher of all its classes | See below |
| `POST /exams/:id/rebook` | a teacher of all its classes | No body. See below |
| `GET /exams`, `GET /exams/:id` | a teacher of any of its classes | See below |
| `GET /pupils/:id/timetable` | their teachers | Their sittings, supervised waits and time away |
| `GET /pupils/:id/limits` | their teachers | The limits in force for them |
| `GET /days/:date/timetable` | officer | Who is in each room, and when |
| `GET /healthz` | anyone | |

The officer may also do all that a teacher may. Rooms, pupils and classes have the school's own ids,
of up to 40 letters, digits, hyphens and underscores. An error has an `error` code, a `message`, and
for bad input a `field`.

An exam has a `title`, its `minutes`, and `requests`: a `class`, `date` and `start` for each class.
It may have a `last_day` for alternative sittings (by default a week after the last request), and
`max_wait_minutes`, the most waiting that it may add to a pupil's day. The reply adds:

- `versions_needed`, `copies_needed`, and `versions` with the copies of each.
- `sittings`: each pupil's date, times, room and version.
- `clashes`: who is in another exam at the requested time, and when.
- `limited`: who has no clash, but would break a `limit` at the requested time, on a day that hasn't
  opened. That's `daily` if they'd break that one, and otherwise `rest`.
- `unplaced`: who has no sitting, because of `no_day_left`, `no_free_time`, `needs_rest` (each of their
  free times would break a limit) or `no_room`.

An exam has begun once a day with one of its sittings has opened. From then on, only these are allowed,
and any other change or removal gets 409 `exam_has_begun`:

- Changing its title or last day, or asking for a better plan.
- Adding, moving or dropping requests for days that haven't opened, which books afresh its sittings on
  such days. Send the other requests, `minutes` and `max_wait_minutes` unchanged. A pupil with a
  sitting on an opened day keeps it, and gets no other.
- Its removal by the officer, once every day with one of its sittings is over.

**Each exam needs papers of its own.** Every exam's versions count from 1, and the service can't tell
that a new exam reuses a paper that has been sat.

A change to the school's records rebooks the pupils it affects, and tries the unplaced ones again.
It doesn't improve on other bookings, so enter the rooms and days before any exams.

- If an exam is deleted or moved, or a pupil leaves its class, their other sittings that day cost them
  no place and no new version, so long as those could all stay with waiting. That needs a room, and
  keeps to `max_wait_minutes`. They go back to their class's time where that costs neither.
- If a room is removed or made smaller, its pupils only change rooms, so long as others are free to
  take them. The rest are booked again.

To ask for a better plan, `POST /exams/:id/rebook`. That books afresh the exam's sittings on days that
haven't opened. The new plan is kept only if this exam needs fewer versions, no other needs more, and
everyone who had a sitting for any exam still has one. A version that's sat only by pupils who had been
unplaced for its exam isn't counted. If the plan isn't kept, nothing changes. Either way, the reply is
200 with the exam's report.

## Rest and daily limits

- `rest_minutes` (0 to 240) is the least time from the end of a pupil's sitting to the start of their
  next that day. Supervised waiting counts as rest, and a rest that has to be supervised is an ordinary
  wait, with a seat and within `max_wait_minutes`.
- `daily_minutes` (1 to 1440) is the most that their sittings on one day add up to, with extra time but
  without waits. Their only sitting of a day is allowed however long it is.

A school starts with 0 and 1440, which change nothing. A pupil's own limits replace the school's, until
they or the pupil are deleted. Limits come before a requested time, and before saving a version.

New limits apply to days that haven't opened. Only pupils whose timetables break them are rebooked, and
of two requested times that can't both stay, the later one moves. Looser limits move nobody. Either
way, unplaced pupils are tried again. The reply has the limits now in force, and `changed_pupils`,
whose timetables need reprinting. Check the exams' reports too, since versions and copies may change,
and pupils may be left unplaced.

## Time away

A pupil may have one time away on each exam day, from `start` to `end`, which may be outside the day's
hours. It can be set, replaced or deleted until the day opens, and after that gets 409 `day_has_opened`.
Their timetable lists it under `away`, until it, the pupil or the day is removed.

No sitting or wait overlaps it, though one may end as they leave or start as they're back. A pupil who
is away isn't supervised, and that time doesn't count as free in the reason for being unplaced.

A sitting that new time away overlaps is booked again. The pupil's other sittings keep their times if
there's room, and their versions if the finished day can supervise them within `max_wait_minutes`. One
that loses its supervision may need a new wait or another version, so check the exams' reports. Nobody
else's sitting moves. Shortening or deleting time away moves nobody back.
Unplaced pupils are always tried again, and the reply's `changed_pupils` has everyone whose sittings
or waits changed.

## What to watch for

- **Only limits and time away say whose timetables changed.** Any other change may move a pupil, even to
  an earlier time, without saying so. Deleting an exam is one. Reprint the timetables afterwards.
- **Time away can cost a sitting that it doesn't overlap.** If the pupil can no longer wait, and there's
  no room for another version, they're moved or unplaced. The reply only lists them as changed.
- **Rebooking only keeps a plan that saves a version.** It discards one that would place more pupils on
  as many versions. Changing the exam's `max_wait_minutes` books it afresh whatever comes of it.
- **Less extra time can cost a version.** The pupil goes back to their class's requested time, even if
  that needs another paper. Its teacher isn't told, and rebooking may not win it back.

NOTES.md has the finer rules.

## What's proved, checked and tested

The planner isn't proved. Its work is checked on every change, which isn't saved if a check fails.

**Checked on every change, by checks that are proved.** These rules hold of a new school, and any
change that passes the checks keeps them true of the whole saved season. src/promises.stet has their
exact wording.

- No paper leaks. A version is used on one day only. Once anyone who has seen it is unsupervised,
  everyone who has yet to sit it is supervised until they start.
- A pupil who has seen a version is never in a room, or at its door, with one who has yet to sit it.
- Every sitting and wait is within its day's hours.
- Nobody sits an exam twice, or is in two places at once.
- On days that aren't over, every sitting has the pupil's full extra time. No room holds more pupils
  than it has seats, or mixes a sitting with another or with pupils who are waiting.
- On days that haven't opened, every pupil has their rest, and nobody with more than one sitting is
  over their daily limit.
- No sitting or wait overlaps its pupil's time away, so nobody who is away counts as supervised.
- A change that gives a pupil time away, or replaces it, leaves every other pupil's sittings with the
  same times, rooms and versions.
- A change that removes a room leaves every sitting with the same times and version, on each day when
  another room with at least as many seats stood empty throughout.
- An exam that has begun is never removed by a teacher, or while one of its sittings is on a day that
  isn't over.

Those proofs have limits:

- They don't promise anyone a sitting, or a teacher the fewest versions.
- A pupil counts as supervised during any booked sitting or wait, and is assumed not to talk then.
- They're about what's saved now, so they leave out days that have been removed. It's only tested that
  what you send is saved correctly, that a day opens and closes at the right time in `SCHOOL_ZONE`, and
  that its timetable is fixed once it opens.
- They assume that Stet's store works correctly, and that the clock never goes back. They don't cover
  bookings that were saved before a check was added.

**Proved of an exam's report,** apart from writing it out as JSON:

- Each sitting that it lists is a saved one, and everyone who has a saved sitting is listed.
- `unplaced` has just the enrolled pupils who have no sitting, once each. So in a season that keeps
  the rules above, every enrolled pupil is listed exactly once, with a sitting or as unplaced.
- `versions` has one line for each version that's sat, and `versions_needed` is how many there are.
  A line has one copy for each sitting of its version, and they add up to `copies_needed`.

It's also proved that a pupil's extra time is worked out correctly, rounded up to a whole minute.

**Checked whenever a better plan is asked for.** The check that nobody loses their place in any exam is
proved. The check that this exam needs fewer versions, and no other needs more, is only tested. Other
changes have neither check. Removing one exam can still cost a place or a version in another, if it was
a pupil's supervision and they can't wait instead.

**Checked on every change, by checks that are only tested**

- A day that has opened doesn't change, and can't be removed until it's over and its exams are gone.
  So a version that has been sat is never given out on another day.
- Only the officer changes the school's records, limits and time away, and the records stay within
  their quotas.

**Only tested**

- That the planner's work passes the checks, so that a valid request is accepted.
- Which sittings are chosen, and that only enrolled pupils are given one. The planner doesn't try every
  plan, so a crowded season may use more versions, or place fewer pupils, than the best one would.
- That an exam's waits cost none of its pupils their requested time, and that a class can sit an exam
  where it's waiting.
- That a canceled sitting costs its pupil no other that could have stayed, and that pupils who lose a
  seat only change rooms when there's space but no empty room, or their room is only made smaller.
- That nobody is unplaced while a room stands empty at a time that suits them. A room doesn't count if
  they'd meet other pupils at its door.
- That `max_wait_minutes` is kept, and that late sitters are called in five minutes before the early
  ones are let go.
- The clashes, `limited`, the reasons for being unplaced, and the personal and daily timetables.
- Who moves when limits change, `changed_pupils`, and that an opened day which breaks the new limits
  holds nothing up.
- Which of a pupil's own bookings and versions stay when they're marked away, that deleting time away
  moves nobody, that it can't change once its day opens, and that it's removed with its pupil or day.
- Which changes to an exam are allowed once it has begun.
- Who may see and change what. No reply tells a teacher the name of a pupil they don't teach, or the
  title of an exam that none of their pupils sits.
- That bookings survive crashes and simultaneous requests.
- The largest season: 5,000 pupils with 20 exams each.

The tests include random seasons, which add, change and remove rooms, days, pupils, classes and exams,
change the limits, mark pupils away, and ask for better plans. After each step, a minute-by-minute
model of gossip and rooms judges the bookings, and the reports and timetables are compared with them.
Other random schools have one busy day. Whenever a change there costs a time, a sitting or a version,
the test looks for a simple timetable that would have kept it.
