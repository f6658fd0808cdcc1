import random
import ./draft { set_max_wait }
import ./samples { date_of, day_of, exam_for, minute, span }
import ./school { Seats, SittingRequest }
import ./spans { ClockTime }

// Days count from 0, and each is open from 09:00 to 16:00.
type Week { drafts: Map<Date, Draft> }

// Each of `away` is a pupil, and the times when they're away every day.
fn Week.new(days: Size, rooms: [Seats], away: [(Str, Str)] = []) -> Week {
  times_away: Map<Text, Span> = Map.of(away, ((pupil, times)) => (pupil, span(times)))
  seats = Map.of_pairs(List.filled_by(rooms.size, at => ("room{at}", rooms[at])))
  Week {
    drafts: Map.of_pairs(
      List.filled_by(
        days,
        day => (date_of(day), Draft.empty(day_of([]), seats, times_away, Frozen.of(Map()))),
      )
    ),
  }
}

fn wants(pupil: Str, start: Str, minutes: Int = 60, day: Int = 0) -> Candidate {
  Candidate { pupil, minutes, limits: school.no_limits, date: date_of(day), start: minute(start) }
}

fn Week.book(
  edit self,
  exam_id: Str,
  candidates: [Candidate],
  max_wait: Minute? = none,
  last_day: Int = 7,
) {
  requests = candidates.map(each => SittingRequest {
    class: "class",
    date: each.date,
    start: ClockTime(each.start),
  })

  exam = exam_for(requests, last_day: last_day, max_wait: max_wait)
  var versions = Map<Int, Date>()
  for date, edit draft in @drafts {
    if max_wait is some(limit) { set_max_wait(edit draft, exam_id, limit) }
    for sitter in draft.day.sitters() {
      if sitter.paper.exam == exam_id { versions[sitter.paper.version] = date }
    }
  }

  var planner = Planner { exam_id, exam, versions }
  planner.place(edit @drafts, candidates)
}

// Returns lines such as "0 09:00-10:00 maths 1", which begin with the day and end with the version.
fn Week.of(self, pupil: Str) -> List<Text> {
  var lines = List<Text>()
  for date, draft in @drafts {
    for booking in draft.day.bookings_of(pupil) {
      what = if booking.paper is some(paper) { "{paper.exam} {paper.version}" } else { "wait" }
      times = "{ClockTime(booking.span.start)}-{ClockTime(booking.span.end)}"
      lines.push("{time.days_between(date_of(0), date)} {times} {what}")
    }
  }

  lines
}

// Ann's class is asked for at nine, and a larger one at eleven.
fn two_classes() -> List<Candidate> {
  [wants("ann", "09:00"), wants("bo", "11:00"), wants("cy", "11:00", 75)]
}

test "two classes on one day share a version, and the smaller one waits" {
  var week = Week(1, [9, 9])
  week.book("maths", two_classes(), max_wait: each(none, some(65)))
  expect week.of("ann") == ["0 09:00-10:00 maths 1", "0 10:00-11:05 wait"]
  expect week.of("bo") == ["0 11:00-12:00 maths 1"]
  expect week.of("cy") == ["0 11:00-12:15 maths 1"]
}

test "a class gets another version if there's nowhere to wait" {
  var week = Week(1, [9])
  week.book("maths", two_classes())
  expect week.of("ann") == ["0 09:00-10:00 maths 2"] and week.of("bo") == ["0 11:00-12:00 maths 1"]
}

test "a class gets another version if the wait would be over the exam's limit" {
  var week = Week(1, [9, 9])
  week.book("maths", two_classes(), max_wait: 64)
  expect week.of("ann") == ["0 09:00-10:00 maths 2"]
}

// Di only has a seat beside Ann, and Ed would have to wait to share their version.
test "classmates keep their requested time, even if no one version suits them all" {
  var week = Week(1, [9, 9])
  week.book("maths", [wants("ann", "09:00", 150), wants("bo", "11:00"), wants("cy", "11:00")], 0)
  week.book("maths", [wants("di", "09:00", 150), wants("ed", "09:00")], 0)
  expect week.of("di") == ["0 09:00-11:30 maths 1"] and week.of("ed") == ["0 09:00-10:00 maths 2"]
}

test "classes on different days get different versions" {
  var week = Week(2, [9, 9])
  week.book("maths", [wants("ann", "09:00"), wants("bo", "09:00", day: 1)])
  expect week.of("ann") == ["0 09:00-10:00 maths 1"] and week.of("bo") == ["1 09:00-10:00 maths 2"]
}

test "a pupil with a clash goes from one exam to the other under supervision" {
  var week = Week(2, [9, 9])
  week.book("maths", [wants("ann", "09:00", 73)])
  week.book("art", [wants("ann", "09:00", 73), wants("bo", "09:00")])
  expect week.of("ann") == ["0 09:00-10:13 maths 1", "0 10:13-10:15 wait", "0 10:15-11:28 art 1"]
  expect week.of("bo") == ["0 09:00-10:00 art 1"]
}

test "a clash at the end of the day is sat beforehand" {
  var week = Week(2, [9, 9])
  week.book("maths", [wants("ann", "15:00")])
  week.book("art", [wants("ann", "15:00"), wants("bo", "15:00")])
  expect week.of("ann") == ["0 14:00-15:00 art 1", "0 15:00-16:00 maths 1"]
}

test "extra time that would run past closing starts earlier" {
  var week = Week(1, [9, 9])
  week.book("maths", [wants("ann", "15:00", 75), wants("bo", "15:00")])
  expect week.of("ann") == ["0 14:45-16:00 maths 1"]
}

test "a very short exam isn't moved by a classmate's extra time" {
  var week = Week(2, [9])
  week.book(
    "oral",
    [wants("ann", "09:00", 6), wants("bo", "09:00", 3), wants("cy", "09:00", day: 1)],
    0,
  )
  expect week.of("bo") == ["0 09:00-09:03 oral 1"]
}

type Length = Int where 1 <= it <= 420

test "pupils who start together share a version and don't wait" (lengths: [Length; 3]) {
  var week = Week(1, [9, 9])
  week.book("oral", List.filled_by(3, at => wants("{at}", "09:00", lengths[at])))
  for at, length in lengths {
    expect week.of("{at}") == ["0 09:00-{ClockTime(540 + length)} oral 1"]
  }
}

test "a clash that the day can't hold gets another version, or no sitting after the last day" {
  last_day = each(0, 1)
  var week = Week(2, [9, 9])
  week.book("maths", [wants("ann", "09:00", 240)])
  week.book("art", [wants("ann", "09:00", 240), wants("bo", "09:00", 240)], last_day: last_day)
  expect week.of("ann")[1..].join(", ") == if last_day == 1 { "1 09:00-13:00 art 2" } else { "" }
}

test "a pupil joins another class's sitting before a version is written for them" {
  var week = Week(3, [9, 9])
  week.book("maths", [wants("ann", "09:00", 420)])
  week.book("art", [wants("ann", "09:00"), wants("bo", "09:00"), wants("cy", "11:03", day: 2)])
  expect week.of("ann")[1..] == week.of("cy") and week.of("cy") == ["2 11:03-12:03 art 2"]
}

test "an alternative sitting is on the day's version that needs the least waiting" {
  var week = Week(1, [9, 1])
  week.book("music", [wants("ed", "09:00")])
  week.book("art", [wants("ed", "14:03")])
  early = ["ann", "bo", "ed"].map(pupil => wants(pupil, "09:00"))
  week.book("maths", early + ["cy", "di", "flo", "gus"].map(pupil => wants(pupil, "14:00")))
  expect week.of("ed") == ["0 09:00-10:00 music 1", "0 10:00-11:00 maths 2", "0 14:03-15:03 art 1"]
}

test "a new version goes on the day that suits the most pupils" {
  var week = Week(3, [9, 9])
  week.book("maths", [wants("ann", "09:00", 420), wants("bo", "09:00", 420)])
  week.book("music", [wants("bo", "09:00", 420, day: 1)])
  week.book("art", [wants("ann", "09:00"), wants("bo", "09:00"), wants("cy", "09:00")])
  for pupil in ["ann", "bo"] { expect week.of(pupil).last() == "2 09:00-10:00 art 2" }
}

test "a class that's too big for the only room sits in turns, with a version for each" {
  var week = Week(1, [2])
  week.book("maths", [wants("ann", "09:00"), wants("bo", "09:00"), wants("cy", "09:00")])
  expect week.of("cy") == ["0 10:00-11:00 maths 2"]
}

test "a pupil whose extra time fits no day isn't given less" {
  var week = Week(2, [9, 9])
  week.book("art", [wants("ann", "09:00", each(421, 2_000))])
  expect week.of("ann").is_empty()
}

test "a pupil whose limits keep them from a day doesn't keep a classmate from it" {
  var week = Week(2, [9, 9])
  week.book("maths", [wants("ann", "09:00"), wants("bo", "09:00")])
  ann = Candidate {
    ..wants("ann", "09:00"),
    limits: Limits { rest_minutes: 0, daily_minutes: 119 },
  }

  week.book("art", [ann, wants("bo", "09:00"), wants("cy", "09:00")])
  expect week.of("ann") == ["0 09:00-10:00 maths 1", "1 09:00-10:00 art 2"]
  expect week.of("bo") == ["0 09:00-10:00 maths 1", "0 10:00-11:00 art 1"]
}

test "a pupil who sits a paper early is supervised through their rest" {
  var week = Week(1, [9, 9])
  week.book("maths", [wants("ann", "15:00")])
  ann = Candidate {
    ..wants("ann", "15:00"),
    limits: Limits { rest_minutes: 30, daily_minutes: 120 },
  }

  week.book("art", [ann, wants("bo", "15:00")])
  expect week.of("ann") == ["0 13:30-14:30 art 1", "0 14:30-15:00 wait", "0 15:00-16:00 maths 1"]
}

test "a pupil whose time away keeps them from a day doesn't keep a classmate from it" {
  var week = Week(1, [9, 9], away: [("ann", "09:00-16:00"), ("bo", "09:00-09:20")])
  week.book("art", [wants("ann", "09:00"), wants("bo", "09:00"), wants("cy", "09:00")])
  expect week.of("ann").is_empty() and week.of("bo") == ["0 09:20-10:20 art 1"]
}

test "a pupil who is away when they'd have to wait gets another version" {
  var week = Week(1, [9, 9], away: [("ann", each("10:00-10:01", "11:04-12:00"))])
  week.book("maths", two_classes())
  expect week.of("ann") == ["0 09:00-10:00 maths 2"]
}

test "a pupil who is still away when their class is let go doesn't get its version" {
  var week = Week(1, [9, 9], away: [("ann", "08:00-10:22")])
  week.book("art", [wants("ann", "09:00"), wants("bo", "09:00")])
  expect week.of("ann") == ["0 10:25-11:25 art 2"]
}

fn minutes_waited(bookings: [Booking]) -> Int {
  bookings.filter(booking => booking.paper is none).sum(wait => wait.span.minutes())
}

fn has_spare_seat(day: timetable.Day, booking: Booking, seats: Seats) -> Bool {
  everyone = day.bookings.values().flat_map(bookings => bookings)
  in_room = everyone.filter(other => other.room == booking.room)
  every minute in booking.span.start..booking.span.end {
    in_room.count(other => other.span.has(minute)) < seats
  }
}

// A latecomer could copy the day of anyone who sits only this exam and has spare seats beside them.
test "a latecomer does no worse than by following another pupil" (seed: Int) {
  var rng = random.new(seed)
  rooms = List.filled_by(1 + rng.below(3), _ => Seats(1 + rng.below(6)))
  starts = ["09:00", "09:30", "11:03", "14:00"]
  max_wait = [none, none, some(0), some(70)][rng.below(4)]
  var week = Week(1, rooms)
  week.book("art", List.filled_by(1 + rng.below(3), at => wants("a{at}", starts[rng.below(4)])))
  pupils = List.filled_by(rng.below(12), at => wants("m{at}", starts[rng.below(4)]))
  week.book("maths", pupils + [wants("m", "09:00")], max_wait)
  day = copy (week.drafts.get(date_of(0)) else panic("the week has a day")).day

  // Nobody can sit at 15:30, so that request always gets an alternative.
  for start in starts[..] + ["15:30"] {
    var later = copy week
    later.book("maths", [wants("late", start)], max_wait)
    own = (later.drafts.get(date_of(0)) else panic("the week has a day")).day.bookings_of("late")
    own_start = own.first_where(booking => booking.paper is not none)?.span.start
    for pupil, bookings in day.bookings {
      can_follow = pupil.starts_with("m") and bookings.all(booking => {
        has_spare_seat(day, booking, rooms[booking.room[4..].to_int() else panic("it's room0")])
      })

      if not can_follow { continue }
      expect own_start is not none
      is_classmate =
        bookings.any(each => each.paper is not none and each.span.start == minute(start))
      if is_classmate { expect own_start == minute(start) }
      if is_classmate or own_start != minute(start) {
        expect minutes_waited(own) <= minutes_waited(bookings)
      }
    }
  }
}
