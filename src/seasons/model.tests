// The seasons' model, which reads a school's timetable as the spec describes it. It uses none of
// the planner's or the audit's code, even where it looks like a copy, so that one slip can't change
// both.
//
// rules.tests has what must be true after every step, and judge.tests what each kind of change has
// to keep. random_seasons.tests and busy_days.tests draw the schools, and
// found_faults.tests keeps those that have shown a fault.
import time { Date }
import ../rest { Limit }
import ../spans { Span }
import ../state { State }
import ../timetable { Booking, Day, Paper }

pub const pupil_ids: List<Text> = ["a", "b", "c", "d", "e", "f", "g", "h"]

// A school as it is now, and what the model remembers of it.
pub data Season {
  state: State = State {},
  now: Moment = Moment.epoch(),
  // each day as it opened, even if it has been erased since
  opened: Map<Date, Frozen<Day>> = Map(),
  times_away: Map<(Date, Text), Span> = Map(),
  excuses_freed_rooms: Bool = false,  // See `expect_requests_met` in judge.tests.
}

pub data Sitting { date: Date, pupil: Text, span: Span, room: Text, paper: Paper }

pub fn Sitting.booking(self) -> Booking { Booking { span: @span, room: @room, paper: @paper } }

pub fn all_sittings(state: State) -> List<Sitting> {
  var sittings = List<Sitting>()
  for (date, day) in state.days.all().to_list() {
    for pupil, bookings in day.bookings {
      for Booking { span, room, paper } in bookings {
        if paper is some(sat) {
          sittings.push(Sitting { date, pupil, span, room, paper: sat })
        }
      }
    }
  }

  sittings
}

// Returns each pupil and exam that have a sitting.
pub fn places(state: State) -> Set<(Text, Text)> {
  Set.of(all_sittings(state).map(sitting => (sitting.pupil, sitting.paper.exam)))
}

pub fn requested_time(state: State, exam_id: Str, pupil: Str) -> (Date, Int)? {
  exam = try state.exams.get(exam_id)
  request =
    try exam.requests.first_where(each => state.classes.get(each.class)?.pupils.has(pupil) == true)
  (request.date, request.start.minute)
}

pub fn on_time(state: State, id: Str) -> Set<Text> {
  sittings = all_sittings(state).filter(sitting => {
    sitting.paper.exam == id
      and requested_time(state, id, sitting.pupil) == (sitting.date, sitting.span.start)
  })

  Set.of(sittings.map(sitting => sitting.pupil))
}

pub fn Season.is_away(self, date: Date, pupil: Str, start: Int, end: Int) -> Bool {
  times = @times_away.get((date, pupil)) else return false
  any minute in start..end { times.start <= minute < times.end }
}

// Returns the start and end of each sitting, except one of this exam.
pub fn writing_times(bookings: [Booking], except: Str? = none) -> List<(Int, Int)> {
  sittings = bookings.filter(each => each.paper is some(paper) and paper.exam != except)
  sittings.map(each => (Int(each.span.start), Int(each.span.end)))
}

pub fn Season.limit_broken_by(self, pupil: Str, times: [(Int, Int)]) -> Limit? {
  limits = @state.pupils.get(pupil)?.limits else @state.limits
  if times.size > 1 and times.sum(((start, end)) => end - start) > limits.daily_minutes {
    return :daily
  }

  in_order = times.sorted()
  for at in 1..in_order.size {
    if in_order[at - 1].1 + limits.rest_minutes > in_order[at].0 { return :rest }
  }

  none
}

// Returns the limit that the pupil would break by sitting this exam at these times.
pub fn Season.limit_at(self, day: Day, pupil: Str, exam_id: Str, start: Int, end: Int) -> Limit? {
  @limit_broken_by(pupil, writing_times(day.bookings_of(pupil), exam_id) + [(start, end)])
}

pub fn has_time(day: Day, pupil: Str, start: Int, end: Int) -> Bool {
  if start < day.hours.start or day.hours.end < end { return false }
  own = day.bookings_of(pupil).filter(each => each.paper is not none)
  not own.any(each => each.span.start < end and start < each.span.end)
}

pub fn Season.could_sit_at(self, day: Day, pupil: Str, exam_id: Str, start: Int, end: Int) -> Bool {
  if not has_time(day, pupil, start, end) { return false }
  if @limit_at(day, pupil, exam_id, start, end) is not none { return false }
  has_empty_room(@state, day, start, end)
}

pub fn has_empty_room(state: State, day: Day, start: Int, end: Int) -> Bool {
  everyone = day.bookings.values().flat_map(bookings => bookings)
  state.rooms.all().keys().any(room => {
    everyone.all(each => each.room != room or each.span.end < start or end < each.span.start)
  })
}
