# Exam sittings without leaks

An HTTP service that books one school's exams around pupils' clashes and extra time, and tells each
teacher how many versions to write and how many copies to print.

Pupils sit at the time that their teacher asked for if they can, and otherwise get an alternative
sitting. They share a version if supervision can keep it secret: early sitters are kept until the
others have been called in, or late sitters are called in before the others leave. Failing that they
get another version, and if there's no time or room at all, they're listed as unplaced.

## Run it

    stet build
    OFFICER_NAME=officer OFFICER_PASSWORD='a long password' SCHOOL_ZONE=Europe/London tmp/main

The first two settings create the exams officer's account. Times are on the clock of `SCHOOL_ZONE`
(default UTC). `HOST` and `PORT` default to 127.0.0.1:8080, and the data is kept in the folder `DATA`
(default data/).

Here Ann, who has 20% extra time, has two exams at nine:

```sh
token=$(curl -s 127.0.0.1:8080/login --json '{"name":"officer","password":"a long password"}' |
  sed 's/.*"token":"\([^"]*\)".*/\1/')
api() { curl -s -w '\n' -X "$1" "127.0.0.1:8080$2" -H "Authorization: Bearer $token" ${3:+--json "$3"}; }

api PUT /rooms/hall '{"seats":100}'
api PUT /rooms/lab '{"seats":20}'
api PUT /days/2035-06-04 '{"opens":"09:00","closes":"16:00"}'
api PUT /pupils/ann '{"name":"Ann","extra_time_percent":20}'
api PUT /pupils/bo '{"name":"Bo","extra_time_percent":0}'
api PUT /classes/maths '{"teachers":[],"pupils":["ann"]}'
api PUT /classes/art '{"teachers":[],"pupils":["ann","bo"]}'
api POST /exams '{"title":"Maths","minutes":60,"requests":[{"class":"maths","date":"2035-06-04","start":"09:00"}]}'
api POST /exams '{"title":"Art","minutes":60,"requests":[{"class":"art","date":"2035-06-04","start":"09:00"}]}'
api GET /pupils/ann/timetable
```

She sits maths until 10:12, waits under supervision, and sits art from 10:15 to 11:27. So art needs
one version, in two copies.

## Routes

| Route | Who | Body or reply |
|-|-|-|
| `POST /login` | anyone | `name`, `password`. Returns a bearer `token` |
| `POST /logout`, `PUT /password` | signed in | The second takes `old_password`, `new_password` |
| `POST`, `GET /teachers`; `DELETE /teachers/:id` | officer | `name`, `password`. Returns the `id` |
| `PUT`, `DELETE /rooms/:id` | officer | `seats` |
| `PUT`, `DELETE /days/:date` | officer | `opens`, `closes`: when exams can be held and supervised |
| `PUT`, `DELETE /pupils/:id`; `GET /pupils` | officer | `name`, `extra_time_percent` |
| `PUT`, `DELETE /classes/:id` | officer | `teachers` and `pupils`, as lists of ids |
| `GET /rooms`, `GET /days` | signed in | |
| `GET /classes`, `GET /classes/:id` | its teachers | |
| `POST /exams`; `PUT`, `DELETE /exams/:id` | a teacher of all its classes | See below |
| `GET /exams`, `GET /exams/:id` | a teacher of any of its classes | See below |
| `GET /pupils/:id/timetable` | their teachers | Their sittings and supervised waits |
| `GET /days/:date/timetable` | officer | Who is in each room, and when |
| `GET /healthz` | anyone | |

The officer may also do all that a teacher may. Rooms, pupils and classes have the school's own ids,
of up to 40 letters, digits, hyphens and underscores. An error has an `error` code, a `message`, and
for bad input a `field`.

An exam has a `title`, its `minutes`, and `requests`: a `class`, `date` and `start` for each class.
It may have a `last_day` for alternative sittings (by default a week after the last request), and
`max_wait_minutes`, the most waiting that it may add to a pupil's day. The reply adds:

- `versions_needed`, `copies_needed`, and `versions` with the copies of each.
- `sittings`: each pupil's date, times, room and version.
- `clashes`: who is in another exam at the requested time, and when.
- `unplaced`: who has no sitting, because of `no_day_left`, `no_free_time` or `no_room`.

A change to the school's records rebooks the pupils it affects, and tries the unplaced ones again.
NOTES.md has the finer rules.

## What's proved, checked and tested

**Proved**

- A day that passes the leak check has no leak: after a pupil starts a version, no unsupervised
  minute of theirs comes at or before an unsupervised minute of a pupil who has yet to start it.
- The length that's worked out for a pupil has all their extra time, and under a minute more.
- Given an exam's enrolled pupils and its sittings, a pupil is listed as unplaced exactly when they
  have no sitting, and each version's copies equal its sittings. Gathering those two lists is only
  tested.

**Checked on every change,** which isn't saved if a check fails. The planner itself isn't proved.

- Each changed day passes the leak check, and no version is used on two days.
- A pupil who has seen a paper shares no room or doorway with one who has yet to sit it.
- No sitting that's still to come is short of the pupil's extra time, and nobody sits an exam twice.
- Nobody is in two places at once, and everyone has a seat.
- A day that has opened isn't rewritten.

**Only tested**

- Which sittings are chosen, and that nobody is unplaced while a room stands empty at a time that
  suits them. Random seasons are played against a minute-by-minute model of gossip. The planner is
  greedy, so in a crowded season it may use more versions, or place fewer pupils, than the best plan.
- Who may see and change what, and that bookings survive crashes and simultaneous requests.
- The largest season: 5,000 pupils with 20 exams each.
