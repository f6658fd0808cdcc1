// Plays random exam seasons in a small, crowded school. After each step it walks through the days a
// minute at a time, as the spec describes them, and uses none of the planner's or the audit's code.
// Only the question of whether some better day was possible is put to the audit.
import random
import time { Date }
import server/saved_state
import ./access
import ./audit
import ./away
import ./days
import ./leaks
import ./printouts { Entry }
import ./pupils as pupil_records
import ./rebooking
import ./reports { Clash, Limited, UnplacedReason }
import ./rest { Limit }
import ./samples { date_of }
import ./scheduling
import ./school { Class, Exam, Limits, Pupil, Room, SittingRequest }
import ./spans { ClockTime, Span }
import ./state { State }
import ./timetable { Booking, Day, Paper }

const pupil_ids: List<Text> = ["a", "b", "c", "d", "e", "f", "g", "h"]

type Season {
  rng: random.Rng,
  state: State = State {},
  now: Moment = Moment.epoch(),
  exams_made: Int = 0,
  // each day as it opened, even if it has been erased since
  opened: Map<Date, Frozen<Day>> = Map(),
  times_away: Map<(Date, Text), Span> = Map(),
  excuses_freed_rooms: Bool = false,  // See `expect_requests_met`.
}

fn Season.set_pupil(edit self, id: Str) {
  @state.pupils.put(id, Pupil {
    name: id,
    extra_time_percent: if @rng.below(12) == 0 {
      1_000
    } else {
      [0, 0, 0, 10, 25, 100][@rng.below(6)]
    },
    limits: @state.pupils.get(id)?.limits,
  })
}

fn Season.set_room(edit self, number: Int) {
  @state.rooms.put("{number}", Room { seats: 1 + @rng.below(5) })
}

fn Season.set_class(edit self, number: Int) {
  var pupils = @state.pupils.all().keys()
  @rng.shuffle(edit pupils)
  @state.classes.put("{number}", Class { teachers: [], pupils: pupils.first_items(@rng.below(7)) })
}

fn Season.set_day(edit self, number: Int) {
  hours = Span { start: 540 + @rng.below(3), end: 660 + @rng.below(150) }
  midnight = Moment.epoch() + 24h * number
  if midnight + 9h <= @now { return }
  bookings = @state.days.get(date_of(number))?.bookings else Map()
  (opens_at, closes_at) = (midnight + 1m * hours.start, midnight + 1m * hours.end)
  @state.days.put(date_of(number), Frozen.of(Day { hours, opens_at, closes_at, bookings }))
}

fn Season.any_request(edit self, day_count: Int) -> SittingRequest {
  start = ClockTime([540, 540, 570, 598, 600, 660][@rng.below(6)])
  SittingRequest { class: "{@rng.below(4)}", date: date_of(@rng.below(day_count)), start }
}

fn Season.set_exam(edit self, id: Str) {
  var requests = List<SittingRequest>()
  for _ in 0..=@rng.below(3) { requests.push(@any_request(2)) }
  minutes = [3, 30, 45, 60, 90][@rng.below(5)]
  limit = if @rng.below(2) == 0 { some([0, 5, 20, 20, 45][@rng.below(5)]) } else { none }
  @state.exams.put(id, Exam {
    title: id,
    minutes,
    requests,
    last_day: date_of(1 + @rng.below(2)),
    max_wait_minutes: limit,
  })
}

// Replaces the requests for days that haven't opened, as may be done once the exam has begun.
fn Season.change_requests(edit self, id: Str, exam: Exam) {
  var requests = exam.requests.filter(request => @state.has_opened(request.date, @now))
  for _ in 0..@rng.below(4) {
    request = @any_request(3)
    if not @state.has_opened(request.date, @now) {
      requests.insert(@rng.below(requests.size + 1), request)
    }
  }

  latest = requests.map(request => request.date).max() else return
  @state.exams.put(id, Exam { ..exam, requests, last_day: max(latest, date_of(@rng.below(3))) })
}

table Step      | weight: Size {
  add_exam      | 8
  change_exam   | 4
  move_last_day | 1
  remove_exam   | 2
  set_pupil     | 2
  remove_pupil  | 1
  set_class     | 3
  remove_class  | 1
  set_room      | 2
  remove_room   | 2
  set_day       | 3
  remove_day    | 1
  let_time_pass | 3
}

// Edits the records as a route would, and books nothing yet.
fn Season.make(edit self, step: Step) -> Change {
  exam_id = @rng.below(@exams_made + 1).zero_pad(3)
  match step {
    :add_exam => {
      new_id = @exams_made.zero_pad(3)
      @set_exam(new_id)
      @exams_made += 1
      return :exam_added(new_id)
    }
    :change_exam => {
      exam = @state.exams.get(exam_id) else return :records_untouched
      if @state.has_begun(exam_id, @now) {
        @change_requests(exam_id, exam)
      } else {
        @set_exam(exam_id)
      }

      return :exam_replaced(exam_id)
    }
    :move_last_day => {
      last_day = date_of(1 + @rng.below(2))
      _ = @state.exams.update(exam_id, exam => {
        if exam.requests.all(request => request.date <= last_day) { exam.last_day = last_day }
      })
    }
    :remove_exam => {
      if access.may_remove_exam(@state, access.officer_role, exam_id, @now) {
        @state.exams.remove(exam_id)
      }

      return :entries_changed
    }
    :set_pupil => @set_pupil(pupil_ids[@rng.below(8)])
    :remove_pupil => pupil_records.erase(edit @state, pupil_ids[@rng.below(8)])
    :set_class => {
      @set_class(@rng.below(4))
      return :entries_changed
    }
    :remove_class => {
      @state.classes.remove("{@rng.below(4)}")
      return :entries_changed
    }
    :set_room => @set_room(@rng.below(4))
    :remove_room => @state.rooms.remove("{@rng.below(4)}")
    :set_day => @set_day(@rng.below(3))
    :remove_day => {
      date = date_of(@rng.below(3))
      days.erase(edit @state, date, @now) catch _ {
        expect @opened.has(date) or not @state.days.has(date)
      }
    }
    :let_time_pass => {
      @now += 1h * @rng.below(12)
      return :records_untouched
    }
  }

  :other_records
}

fn Season.step(edit self) {
  before = copy @state
  steps = Step.all.flat_map(step => List.filled(step.weight, step))
  change = @make(steps[@rng.below(steps.size)])
  @follow_up(change, before)
}

// What has been done to the records. `entries_changed` is for an exam that's removed, or a class
// that's changed or removed. With `records_untouched`, time may have passed.
type Change =
  | exam_added(Text)
  | exam_replaced(Text)
  | entries_changed
  | other_records
  | records_untouched

table may_be_refused(change: Change) -> Bool {
  :entries_changed or :other_records                        => true
  :exam_added(_) or :exam_replaced(_) or :records_untouched => false
}

// Updates the timetable for a change that has been made to the records, and judges the result.
fn Season.follow_up(edit self, change: Change, before: State) {
  unbooked = copy @state
  for (date, day) in before.days.all().to_list() {
    if day.opens_at <= @now and not @opened.has(date) { @opened[date] = day }
  }

  afresh = if change is :exam_replaced(id) { some(id[..]) } else { none }
  scheduling.update(edit @state, @now, afresh, before) catch e {
    expect e.client_code() == "day_under_way" and may_be_refused(change)
    expect @opened.any((_, day) => @now < day.closes_at)
    @state = copy before
    return
  }

  @times_away.retain(((date, pupil), _) => @state.days.has(date) and @state.pupils.has(pupil))
  @expect_rules_kept(since: before)
  @expect_waits_within_limits(since: State {})
  @expect_requests_met(since: before)
  match change {
    :exam_added(id) => {
      // A new exam never moves a sitting that's booked.
      expect Set.of(all_sittings(@state)).has_all(Set.of(all_sittings(before)))
      @expect_waits_within_limits(since: before)
      @expect_no_time_lost_to_waits(id, unbooked, afresh)
    }
    :exam_replaced(id) => {
      @expect_no_time_lost_to_waits(id, unbooked, afresh)
      @expect_cancellations_cost_nothing(afresh, since: before)
    }
    :entries_changed => @expect_cancellations_cost_nothing(afresh, since: before)
    :other_records | :records_untouched => {}
  }
}

fn Season.expect_cancellations_cost_nothing(self, afresh: Str?, since: State) {
  for (date, was) in since.days.all().to_list() {
    if not @opened.has(date) { @expect_other_sittings_kept(date, was, afresh, since) }
  }
}

fn is_possible(day: Day, state: State) -> Bool {
  audit.fits_hours(day)
    and audit.fits_rooms(day, state.seats())
    and audit.keeps_pupils_apart(day)
    and audit.has_no_double_booking(day)
    and audit.respects_limits(day, state)
    and leaks.is_leak_free(day)
}

fn has_full_handovers(day: Day) -> Bool { day.seals().all((_, seal) => seal.minutes() >= 5) }

// If the day would work with a wait in place of each sitting that was canceled, their pupils still
// have all their others, on versions that there were already.
fn Season.expect_other_sittings_kept(self, date: Date, was: Day, afresh: Str?, since: State) {
  canceled = all_sittings(since).filter(sitting => {
    (id, pupil) = (sitting.paper.exam[..], sitting.pupil[..])
    sitting.date == date
      and @state.pupils.has(pupil)
      and (id == afresh or requested_time(@state, id, pupil) != requested_time(since, id, pupil))
  })

  // The waits are all where the sittings were, or else all in one room.
  rooms: List<Text?> = [none] + @state.rooms.all().keys().map(room => some(room))
  stand_in = rooms
      .map(room => {
        var day = copy was
        for sitting in canceled {
          wait = Booking { span: sitting.span, room: room else sitting.room, paper: none }
          day.bookings[sitting.pupil] = day.bookings_of(sitting.pupil)
            .map(each => if each == sitting.booking() { wait } else { each })
        }

        day
      })
      .first_where(day => is_possible(day, @state))
    else return

  papers = Set.of(all_sittings(since).map(sitting => sitting.paper))

  // An exam that's moved is booked like a new one, and so moves no sitting to make use of it.
  has_gained = all_sittings(@state).any(sitting => {
    id = sitting.paper.exam
    sitting.date == date and (id == afresh or not places(since).has((sitting.pupil, id)))
  })

  for Sitting { pupil, .. } in canceled {
    ids = stand_in.bookings_of(pupil).filter_map(each => copy each.paper?.exam)
    waiting = stand_in.minutes_waited(pupil)
    if ids.any(id => waiting > (@state.exams.get(id)?.max_wait_minutes else 1_440)) { continue }
    for id in ids {
      expect all_sittings(@state).any(sitting => {
        sitting.pupil == pupil and sitting.paper.exam == id and papers.has(sitting.paper)
      })

      if afresh is none or not has_gained { @expect_reason_not_to_go_back(date, pupil, id, papers) }
    }
  }
}

// A pupil doesn't sit apart if they could join their class on one of these papers, with no waiting
// that day.
fn Season.expect_reason_not_to_go_back(self, date: Date, pupil: Str, id: Str, papers: Set<Paper>) {
  day = @state.days.get(date) else panic("the day wasn't removed")
  own = day.bookings_of(pupil).first_where(each => each.paper?.exam == id) else return
  others = day.bookings_of(pupil).filter(each => each.paper is not none and each != own)
  for theirs in all_sittings(@state) {
    start = theirs.span.start
    if theirs.paper.exam != id or not papers.has(theirs.paper) or theirs.date != date { continue }
    if requested_time(@state, id, pupil) != (date, start) or start == own.span.start { continue }
    span = Span.between(start, start + own.span.minutes()) else continue
    var joined = copy day.value
    joined.bookings[pupil] =
      (others + [Booking { ..theirs.booking(), span }]).sorted_by(each => each.span.start)
    expect @is_away(date, pupil, span.start, span.end)
      or not is_possible(joined, @state)
      or not has_full_handovers(joined)
  }
}

fn has_replaced_a_wait(before: State, after: State) -> Bool {
  all_sittings(after).any(sitting => {
    was = before.days.get(sitting.date) else return false
    was.bookings_of(sitting.pupil)
      .any(each => each.paper is none and each.span.overlaps(sitting.span))
  })
}

// Whoever would have had their requested time if this exam allowed no waiting has it now.
fn Season.expect_no_time_lost_to_waits(self, id: Str, unbooked: State, afresh: Str?) {
  var hurried = copy unbooked
  _ = hurried.exams.update(id, exam => exam.max_wait_minutes = 0)
  scheduling.update(edit hurried, @now, afresh)
  expect on_time(@state, id).has_all(on_time(hurried, id))
}

fn on_time(state: State, id: Str) -> Set<Text> {
  sittings = all_sittings(state).filter(sitting => {
    sitting.paper.exam == id
      and requested_time(state, id, sitting.pupil) == (sitting.date, sitting.span.start)
  })

  Set.of(sittings.map(sitting => sitting.pupil))
}

// Changes the school's limits, or gives a pupil their own, or takes those away.
fn Season.change_limits(edit self) {
  before = copy @state
  limits = Limits {
    rest_minutes: [0, 1, 13, 30, 240][@rng.below(5)],
    daily_minutes: [1, 63, 90, 120, 1_440, 1_440][@rng.below(6)],
  }

  if @rng.below(2) == 0 {
    @state.limits = limits
  } else {
    own = if @rng.below(3) == 0 { none } else { some(limits) }
    _ = @state.pupils.update(pupil_ids[@rng.below(8)], pupil => pupil.limits = own)
  }

  // This is never refused, even while a day is under way.
  scheduling.update(edit @state, @now)
  @expect_rules_kept(since: before)
  @expect_waits_within_limits(since: State {})
  expect printouts.changed_pupils(before, @state) == pupil_ids.filter(
    id => printouts.pupil_entries(before, id) != printouts.pupil_entries(@state, id)
  )

  for (date, day) in before.days.all().to_list() {
    if @opened.has(date) { continue }
    for pupil, had in day.bookings { @expect_few_moves(date, pupil, had) }
  }
}

// A day that's within the new limits keeps all its sittings. Any other keeps each requested time
// that fits with the earlier ones, unless no room is left for it.
fn Season.expect_few_moves(self, date: Date, pupil: Str, had: [Booking]) {
  day = @state.days.get(date) else panic("limits don't remove a day")
  has = day.bookings_of(pupil)
  if @limit_broken_by(pupil, writing_times(had)) is none {
    expect had.all(booking => booking.paper is none or has.has(booking))
    expect has == had or writing_times(has).size > writing_times(had).size
    return
  }

  var earlier = List<(Int, Int)>()
  for Booking { span, paper, .. } in had {
    exam_id = paper?.exam else continue
    if requested_time(@state, exam_id, pupil) == (date, span.start)
        and @limit_broken_by(pupil, earlier + [(span.start, span.end)]) is none {
      earlier.push((span.start, span.end))
      expect has.any(booking => booking.paper?.exam == exam_id and booking.span == span)
        or not has_empty_room(@state, day, span.start, span.end)
    }
  }
}

// Gives a pupil time away on one day, or takes it from them.
fn Season.change_time_away(edit self) {
  (pupil, date) = (pupil_ids[@rng.below(8)], date_of(@rng.below(3)))
  start = 530 + @rng.below(200)
  span = Span.between(start, start + [0, 1, 5, 20, 60, 300][@rng.below(6)])
  @set_time_away(pupil, date, span)
}

fn Season.set_time_away(edit self, pupil: Str, date: Date, span: Span?) {
  before = copy @state
  changed = away.set(edit @state, pupil, date, span, @now) catch _ {
    expect @opened.has(date) or not (@state.days.has(date) and @state.pupils.has(pupil))
    return
  }

  _ = @times_away.swap_remove((date, pupil))
  if span is some(times) { @times_away[(date, pupil)] = times }
  @expect_rules_kept(since: before)
  @expect_waits_within_limits(since: State {})
  expect changed == pupil_ids.filter(
    id => printouts.pupil_entries(before, id) != printouts.pupil_entries(@state, id)
  )

  for sitting in all_sittings(before) {
    day = @state.days.get(sitting.date) else panic("time away doesn't remove a day")
    if day.bookings_of(sitting.pupil).has(sitting.booking()) { continue }
    expect sitting.date == date and sitting.pupil == pupil
    @expect_reason_to_change(sitting, since: before)
  }
}

// A sitting that time away doesn't overlap only changes if the pupil was supervised from one to the
// other. Even then it keeps its time, unless no room is left for it.
fn Season.expect_reason_to_change(self, sitting: Sitting, since: State) {
  Sitting { date, pupil, span, paper, .. } = sitting
  if @is_away(date, pupil, span.start, span.end) { return }
  times = @times_away.get((date, pupil)) else panic("deleting time away moves nobody")
  was = since.days.get(date) else panic("the sitting was on this day")
  for minute in min(span.end, times.end - 1)..max(span.start, times.start + 1) {
    expect was.bookings_of(pupil).any(each => each.span.start <= minute < each.span.end)
  }

  day = @state.days.get(date) else panic("time away doesn't remove a day")
  expect day.bookings_of(pupil).any(each => each.paper?.exam == paper.exam and each.span == span)
    or not has_empty_room(@state, day, span.start, span.end)
  @expect_reason_for_new_version(sitting)
}

// The sitting only loses its version if the finished day wouldn't work with it, even with as much
// waiting before or after it as its exam allows.
fn Season.expect_reason_for_new_version(self, sitting: Sitting) {
  Sitting { date, pupil, .. } = sitting
  day = @state.days.get(date) else panic("time away doesn't remove a day")
  (has, id) = (day.bookings_of(pupil), sitting.paper.exam[..])
  if has.any(each => each.paper == sitting.paper and each.span == sitting.span) { return }
  others = has.filter(each => each.paper?.exam != id)
  (start, end) = (sitting.span.start, sitting.span.end)
  var choices: List<List<Booking>> = [[]]
  for room in @state.rooms.all().keys() {
    for minutes in [5, 20, 35] {
      for span in [
        Span { start: start - minutes, end: start },
        Span { start: end, end: end + minutes },
      ] {
        if not @is_away(date, pupil, span.start, span.end) {
          choices.push([Booking { span, room, paper: none }])
        }
      }
    }
  }

  for waits in choices {
    var kept = copy day.value
    kept.bookings[pupil] = (others + waits + [sitting.booking()]).sorted_by(each => each.span.start)
    expect kept.minutes_waited(pupil) > (@state.exams.get(id)?.max_wait_minutes else 1_440)
      or not is_possible(kept, @state)
      or not has_full_handovers(kept)
  }
}

fn Season.is_away(self, date: Date, pupil: Str, start: Int, end: Int) -> Bool {
  times = @times_away.get((date, pupil)) else return false
  any minute in start..end { times.start <= minute < times.end }
}

// Returns the start and end of each sitting, except one of this exam.
fn writing_times(bookings: [Booking], except: Str? = none) -> List<(Int, Int)> {
  sittings = bookings.filter(each => each.paper is some(paper) and paper.exam != except)
  sittings.map(each => (Int(each.span.start), Int(each.span.end)))
}

fn Season.limit_broken_by(self, pupil: Str, times: [(Int, Int)]) -> Limit? {
  limits = @state.pupils.get(pupil)?.limits else @state.limits
  if times.size > 1 and times.sum(((start, end)) => end - start) > limits.daily_minutes {
    return :daily
  }

  in_order = times.sorted()
  for at in 1..in_order.size {
    if in_order[at - 1].1 + limits.rest_minutes > in_order[at].0 { return :rest }
  }

  none
}

// Returns the limit that the pupil would break by sitting this exam at these times.
fn Season.limit_at(self, day: Day, pupil: Str, exam_id: Str, start: Int, end: Int) -> Limit? {
  @limit_broken_by(pupil, writing_times(day.bookings_of(pupil), exam_id) + [(start, end)])
}

fn Season.expect_rules_kept(self, since: State) {
  var tx = saved_state.fake_tx("officer", @now, 1)
  saved_state.run_rules(since, @state, edit tx)
  expect tx.broken_rule is none

  for day in @state.days.all().values().filter(each => @now < each.opens_at) {
    for pupil, bookings in day.bookings {
      expect @limit_broken_by(pupil, writing_times(bookings)) is none
    }
  }

  // So the model of gossip never counts a pupil who is away as supervised.
  expect Map.of_pairs(@state.away.all().to_list()) == @times_away
  for (date, day) in @state.days.all().to_list() {
    for pupil, bookings in day.bookings {
      expect not bookings.any(each => @is_away(date, pupil, each.span.start, each.span.end))
    }
  }

  for date, day in @opened {
    if @state.days.get(date) is some(saved) {
      expect saved == day
    } else {
      expect day.closes_at <= @now
    }
  }
}

// The plan that a change to the requests would give is kept just if it's better.
fn Season.ask_for_better_plan(edit self, id: Str) {
  before = copy @state
  var afresh = copy @state
  scheduling.update(edit afresh, @now, afresh: id)
  placed = places(before)
  is_better = version_count(afresh, id, placed) < version_count(before, id, placed)
    and before.exams.all()
      .keys()
      .all(other => version_count(afresh, other, placed) <= version_count(before, other, placed))
    and places(afresh).has_all(placed)

  rebooking.improve(edit @state, id, @now)
  expected = if is_better { afresh } else { before }
  expect @state.days.all().to_list() == expected.days.all().to_list()
  @expect_rules_kept(since: before)
}

// Counts the exam's versions that are sat by anyone who had one of these places in it.
fn version_count(state: State, id: Str, placed: Set<(Text, Text)>) -> Int {
  sittings = all_sittings(state).filter(sitting => placed.has((sitting.pupil, id)))
  Set.of(sittings.map(sitting => sitting.paper)).count(paper => paper.exam == id)
}

// Returns each pupil and exam that have a sitting.
fn places(state: State) -> Set<(Text, Text)> {
  Set.of(all_sittings(state).map(sitting => (sitting.pupil, sitting.paper.exam)))
}

fn requested_time(state: State, exam_id: Str, pupil: Str) -> (Date, Int)? {
  exam = try state.exams.get(exam_id)
  request =
    try exam.requests.first_where(each => state.classes.get(each.class)?.pupils.has(pupil) == true)
  (request.date, request.start.minute)
}

// Whatever gave a pupil a new requested time, they don't sit at another while a room is empty then.
fn Season.expect_requests_met(self, since: State) {
  // A sitting that replaces a wait may free a room after another pupil has had to do without it,
  // and NOTES.md lets them keep their alternative. That's only been seen on busy days, so the other
  // seasons aren't let off.
  if @excuses_freed_rooms and has_replaced_a_wait(since, @state) { return }
  for Sitting { date: sat_on, pupil, span, paper, .. } in all_sittings(@state) {
    exam_id = paper.exam
    requested = requested_time(@state, exam_id, pupil) else continue
    if requested == requested_time(since, exam_id, pupil) or @opened.has(sat_on) { continue }
    (date, start) = requested
    day = @state.days.get(date) else continue
    if @opened.has(date) or requested == (sat_on, span.start) { continue }
    end = start + span.end - span.start
    expect @is_away(date, pupil, start, end) or not @could_sit_at(day, pupil, exam_id, start, end)
  }
}

// The waiting that a pupil's day has gained is no more than its new sittings' exams allow together.
fn Season.expect_waits_within_limits(self, since: State) {
  for (date, day) in @state.days.all().to_list() {
    if day.closes_at <= @now { continue }
    for pupil, bookings in day.bookings {
      had = if since.days.get(date) is some(was) { copy was.bookings_of(pupil) } else { [] }
      var allowed = 0, added = 0
      for booking in bookings.filter(each => not had.has(each)) {
        if booking.paper is some(paper) {
          allowed += @state.exams.get(paper.exam)?.max_wait_minutes else 1_440
          continue
        }

        for minute in booking.span.start..booking.span.end {
          if not had.any(each => each.span.start <= minute < each.span.end) { added += 1 }
        }
      }

      expect added <= allowed
    }
  }
}

// Returns the days that have been held and those to come, in order. Erasing a day's record doesn't
// make its pupils forget it.
fn Season.whole_calendar(self) -> List<Frozen<Day>> {
  [0, 1, 2].map(date_of).filter_map(date => @state.days.get(date) else copy @opened.get(date))
}

data Sitting { date: Date, pupil: Text, span: Span, room: Text, paper: Paper }

fn Sitting.booking(self) -> Booking { Booking { span: @span, room: @room, paper: @paper } }

fn all_sittings(state: State) -> List<Sitting> {
  var sittings = List<Sitting>()
  for (date, day) in state.days.all().to_list() {
    for pupil, bookings in day.bookings {
      for Booking { span, room, paper } in bookings {
        if paper is some(sat) {
          sittings.push(Sitting { date, pupil, span, room, paper: sat })
        }
      }
    }
  }

  sittings
}

// Unsupervised pupils tell all that they know to a chat that never forgets, and read all that's in
// it.
fn expect_no_gossip_helps(calendar: [Frozen<Day>]) {
  var chat = Set<Paper>(), knows = Map.of(pupil_ids, id => (id, Set<Paper>()))
  for day in calendar {
    for minute in 538..815 {
      for pupil in pupil_ids {
        if not day.bookings_of(pupil).any(each => each.span.start <= minute < each.span.end) {
          chat.add_all(knows.get_or_insert(pupil, Set()))
        }
      }

      for pupil in pupil_ids {
        edit known = knows.get_or_insert(pupil, Set())
        match day.bookings_of(pupil).filter(each => each.span.start <= minute < each.span.end) {
          [] => if known.size < chat.size { known.add_all(chat) }
          [booking] => if booking.paper is some(paper) and booking.span.start == minute {
            expect not known.has(paper)
            known.add(paper)
          }
          else => panic("a pupil is in two places")
        }
      }
    }
  }
}

// Looks into each room at every minute. A day that's over may have had rooms that are gone now.
fn Season.expect_orderly_rooms(self, day: Day) {
  var visits = List<(Text, Booking)>()
  for pupil, bookings in day.bookings {
    for booking in bookings {
      expect day.hours.start <= booking.span.start and booking.span.end <= day.hours.end
      visits.push((pupil, booking))
    }
  }

  for room, in_room in visits.group_by(((_, booking)) => booking.room) {
    for minute in day.hours.start..=day.hours.end {
      at_door = in_room.filter(((_, each)) => each.span.start <= minute <= each.span.end)
      expect_equally_informed(day, at_door.map(((pupil, _)) => pupil), minute)

      seated = at_door.map(((_, each)) => each).filter(each => minute < each.span.end)
      if @now < day.closes_at { expect seated.size <= (@state.rooms.get(room)?.seats else 0) }
      for booking in seated {
        expect booking.paper == seated[0].paper
        if booking.paper is not none { expect booking.span.start == seated[0].span.start }
      }
    }
  }
}

// Of these pupils, either all who sit a paper have seen it by this minute, or none has.
fn expect_equally_informed(day: Day, pupils: [Text], minute: Int) {
  var has_seen = Map<Paper, Bool>()
  for pupil in pupils {
    for booking in day.bookings_of(pupil) {
      paper = booking.paper else continue
      is_seen = booking.span.start < minute
      others_have = has_seen.get_or_insert(paper, is_seen)
      expect is_seen == others_have
    }
  }
}

fn Season.expect_true_report(self, id: Str, exam: Exam) {
  report = reports.exam_report(@state, id, exam, @now)
  sittings = all_sittings(@state).filter(sitting => sitting.paper.exam == id)
  expect report.versions.sum(line => line.copies) == sittings.size == report.copies_needed
  expect report.versions_needed == Set.of(sittings.map(sitting => sitting.paper)).size
  expect_same_items(sittings, report.sittings.map(line => {
    span = Span { start: line.start.minute, end: line.end.minute }
    paper = Paper { exam: id, version: line.version }
    Sitting { date: line.date, pupil: line.pupil, span, room: line.room, paper }
  }))

  var clashes = List<Clash>(), limited = List<Limited>()
  for (pupil, record) in @state.pupils.all().to_list() {
    own = sittings.filter(sitting => sitting.pupil == pupil)
    listed = report.unplaced.count(line => line.pupil == pupil)
    request =
      exam.requests.first_where(each => @state.classes.get(each.class)?.pupils.has(pupil) == true)
    is_enrolled = request is not none
    if is_enrolled { expect own.size + listed == 1 } else { expect listed == 0 }

    minutes = (exam.minutes * (100 + record.extra_time_percent) + 99) / 100
    if request is some(wanted) {
      clashes.append(@clashes_with(id, wanted, pupil, minutes))
      if @limit_on_request(id, wanted, pupil, minutes) is some(limit) {
        limited.push(Limited { pupil, date: wanted.date, limit })
      }
    }

    reason = report.unplaced.first_where(line => line.pupil == pupil)?.reason
    for (date, day) in @state.days.all().to_list() {
      if day.opens_at <= @now { continue }
      is_in_time = exam.requests.any(each => each.date <= date) and date <= exam.last_day
      if is_in_time and reason is some(given) {
        @expect_no_place(date, day, pupil, id, minutes, given)
      }

      if own is [sitting] and sitting.date == date {
        expect is_enrolled and is_in_time and sitting.span.end - sitting.span.start == minutes
      }
    }
  }

  expect_same_items(clashes, report.clashes)
  expect_same_items(limited, report.limited)
}

fn expect_same_items<T: Equal>(expected: [T], found: [T]) {
  expect found.size == expected.size
  for item in expected {
    expect found.count(each => each == item) == expected.count(each => each == item)
  }
}

// Returns the pupil's sittings of other exams that have a minute in the requested time.
fn Season.clashes_with(
  self,
  id: Str,
  wanted: SittingRequest,
  pupil: Str,
  minutes: Int,
) -> List<Clash> {
  var clashes = List<Clash>()
  for Sitting { date, pupil: sitter, span, paper, .. } in all_sittings(@state) {
    if date != wanted.date or sitter != pupil or paper.exam == id { continue }
    if max(span.start, wanted.start.minute) < min(span.end, wanted.start.minute + minutes) {
      clashes.push(Clash { pupil, date, start: ClockTime(span.start), end: ClockTime(span.end) })
    }
  }

  clashes
}

fn Season.limit_on_request(
  self,
  id: Str,
  wanted: SittingRequest,
  pupil: Str,
  minutes: Int,
) -> Limit? {
  day = try @state.days.get(wanted.date)
  if day.opens_at <= @now or not @clashes_with(id, wanted, pupil, minutes).is_empty() {
    return none
  }

  @limit_at(day, pupil, id, wanted.start.minute, wanted.start.minute + minutes)
}

// Reads a timetable's line as a pupil or a supervisor would.
fn Season.booking_in(self, entry: Entry) -> Booking {
  span = Span { start: entry.start.minute, end: entry.end.minute }
  match (entry.activity, entry.exam, entry.version) {
    (:supervised_wait, none, none) => Booking { span, room: entry.room, paper: none }
    (:sitting, some(exam), some(version)) => {
      expect entry.title == @state.exams.get(exam)?.title
      Booking { span, room: entry.room, paper: Paper { exam, version } }
    }
    else => panic("a line is neither a sitting nor a wait")
  }
}

fn Season.expect_true_timetables(self) {
  calendar = @state.days.all().to_list()
  for pupil in pupil_ids {
    booked = calendar.flat_map(((date, day)) => day.bookings_of(pupil).map(each => (date, each)))
    printed = printouts.pupil_entries(@state, pupil)
    expect printed.map(entry => (entry.date, @booking_in(entry))) == booked
  }

  for (date, day) in calendar {
    printed = printouts.day_entries(@state, date, day)
    for pupil in pupil_ids {
      own = printed.filter(entry => entry.date == date and entry.pupils?.has(pupil) == true)
      expect own.map(entry => @booking_in(entry)) == day.bookings_of(pupil)
    }
  }
}

// No room stands empty at a time when this unplaced pupil could sit the exam, and no time belies
// the reason that's given.
fn Season.expect_no_place(
  self,
  date: Date,
  day: Day,
  pupil: Str,
  exam_id: Str,
  minutes: Int,
  reason: UnplacedReason,
) {
  for start in 545..=day.hours.end - minutes by 5 {
    end = start + minutes
    if not has_time(day, pupil, start, end) or @is_away(date, pupil, start, end) { continue }
    expect not @could_sit_at(day, pupil, exam_id, start, end)
    expect reason is :no_room
      or (reason is :needs_rest and @limit_at(day, pupil, exam_id, start, end) is not none)
  }
}

fn has_time(day: Day, pupil: Str, start: Int, end: Int) -> Bool {
  if start < day.hours.start or day.hours.end < end { return false }
  own = day.bookings_of(pupil).filter(each => each.paper is not none)
  not own.any(each => each.span.start < end and start < each.span.end)
}

fn Season.could_sit_at(self, day: Day, pupil: Str, exam_id: Str, start: Int, end: Int) -> Bool {
  if not has_time(day, pupil, start, end) { return false }
  if @limit_at(day, pupil, exam_id, start, end) is not none { return false }
  has_empty_room(@state, day, start, end)
}

fn has_empty_room(state: State, day: Day, start: Int, end: Int) -> Bool {
  everyone = day.bookings.values().flat_map(bookings => bookings)
  state.rooms.all().keys().any(room => {
    everyone.all(each => each.room != room or each.span.end < start or end < each.span.start)
  })
}

fn play(seed: Int, has_limits: Bool, has_time_away: Bool = false) {
  var season = Season { rng: random.new(seed) }
  for id in pupil_ids { season.set_pupil(id) }
  for number in 0..4 {
    season.set_room(number)
    season.set_class(number)
  }

  for number in 0..3 { season.set_day(number) }
  for _ in 0..35 {
    season.step()
    if has_limits and season.rng.below(3) == 0 { season.change_limits() }
    if has_time_away { season.change_time_away() }
    exam_ids = season.state.exams.all().keys()
    if season.rng.below(3) == 0 and season.rng.choice(exam_ids) is some(id) {
      season.ask_for_better_plan(id)
    }

    season.expect_all_is_well()
  }
}

fn Season.expect_all_is_well(self) {
  expect_no_gossip_helps(@whole_calendar())
  for day in @state.days.all().values() { @expect_orderly_rooms(day) }
  for (id, exam) in @state.exams.all().to_list() { @expect_true_report(id, exam) }
  @expect_true_timetables()
}

test "every rule holds through a season of changes" (seed: Int) {
  set_time_limit(5m)
  play(seed, has_limits: false)
}

test "every rule holds through a season in which the limits change too" (seed: Int) {
  set_time_limit(5m)
  play(seed, has_limits: true)
}

test "every rule holds through a season in which pupils are away" (seed: Int, has_limits: Bool) {
  set_time_limit(5m)
  play(seed, has_limits, has_time_away: true)
}

// The seasons above seldom have a long wait where rooms are short, so the tests below each play
// many small schools that do. Their exams are all requested for the first day, at any half hour.
fn Season.busy(seed: Int) -> Season {
  var season = Season { rng: random.new(seed), excuses_freed_rooms: true }
  for id in pupil_ids {
    percent = [0, 0, 0, 0, 0, 12, 25][season.rng.below(7)]
    season.state.pupils.put(id, Pupil { name: id, extra_time_percent: percent })
  }

  for number in 0..2 + season.rng.below(3) { season.set_room(number) }
  for number in 0..4 {
    var pupils = copy pupil_ids
    season.rng.shuffle(edit pupils)
    class = Class { teachers: [], pupils: pupils.first_items(1 + season.rng.below(3)) }
    season.state.classes.put("{number}", class)
  }

  for number in 0..=season.rng.below(2) {
    midnight = Moment.epoch() + 24h * number
    day = Day {
      hours: Span { start: 540, end: 780 },
      opens_at: midnight + 9h,
      closes_at: midnight + 13h,
    }

    season.state.days.put(date_of(number), Frozen.of(day))
  }

  for _ in 0..2 + season.rng.below(4) { season.add_busy_exam() }
  season
}

fn Season.busy_exam(edit self) -> Exam {
  minutes = [30, 30, 45, 60, 120][@rng.below(5)]
  requests = List.filled_by(1 + @rng.below(4), _ => SittingRequest {
    class: "{@rng.below(4)}",
    date: date_of(0),
    start: ClockTime(540 + 30 * @rng.below((240 - minutes) / 30 + 1)),
  })

  limit = [none, none, none, some(0), some(35)][@rng.below(5)]
  Exam { title: "An exam", minutes, requests, last_day: date_of(1), max_wait_minutes: limit }
}

fn Season.add_busy_exam(edit self) {
  before = copy @state
  (id, exam) = (@exams_made.zero_pad(3), @busy_exam())
  @state.exams.put(id, exam)
  @exams_made += 1
  @follow_up(:exam_added(id), before)
}

// Judges each school once `change` has been made to it.
fn play_busy_days(seed: Int, change: fn(edit Season)) {
  for number in 0..20 {
    var season = Season.busy(seed +% number *% 1_000_003)
    change(edit season)
    season.expect_all_is_well()
  }
}

test "on a busy day, an exam's waits cost none of its pupils their time" (seed: Int) {
  set_time_limit(5m)
  play_busy_days(seed, season => season.add_busy_exam())
}

// Deletes or moves an exam, or takes a pupil out of a class.
fn Season.cancel_sittings(edit self) {
  before = copy @state
  id = @rng.below(@exams_made).zero_pad(3)
  match @rng.below(3) {
    0 => {
      @state.exams.remove(id)
      @follow_up(:entries_changed, before)
    }
    1 => {
      exam = @busy_exam()
      @state.exams.put(id, exam)
      @follow_up(:exam_replaced(id), before)
    }
    else => {
      _ = @state.classes.update("{@rng.below(4)}", class => _ = class.pupils.pop())
      @follow_up(:entries_changed, before)
    }
  }
}

test "on a busy day, a canceled sitting costs its pupil no other that could have stayed" (
  seed: Int,
) {
  set_time_limit(5m)
  play_busy_days(seed, season => season.cancel_sittings())
}

// Removes a room or makes it smaller, and may first add another.
fn Season.take_seats_away(edit self) {
  if @rng.below(2) == 0 { @set_room(4) }
  scheduling.update(edit @state, @now)
  before = copy @state
  id = "{@rng.below(2)}"
  if @rng.below(2) == 0 { @state.rooms.remove(id) } else { @state.rooms.put(id, Room { seats: 1 }) }
  @follow_up(:other_records, before)

  // If one other room could have taken all that was in this one, nothing else about the day
  // changes.
  for (date, was) in before.days.all().to_list() {
    has_way_out = @state.rooms.all().keys().any(room => {
      var moved = copy was.value
      for _, edit bookings in moved.bookings {
        for edit booking in bookings {
          if booking.room == id { booking.room = room }
        }
      }

      is_possible(moved, @state)
    })

    day = @state.days.get(date) else panic("the day wasn't removed")
    for pupil, had in was.bookings {
      for sitting in had.filter(each => has_way_out and each.paper is not none) {
        expect day.bookings_of(pupil).any(each => {
          each == sitting or (sitting.room == id and each == Booking { ..sitting, room: each.room })
        })
      }
    }
  }
}

test "on a busy day, pupils who lose their seats only change rooms if another can take them" (
  seed: Int,
) {
  set_time_limit(5m)
  play_busy_days(seed, season => season.take_seats_away())
}

// Requests an exam for some pupils, at a time when the first of them is waiting. If the day would
// work with them all sitting it in that room, and nobody else's bookings changed, they get that
// time.
fn Season.request_during_wait(edit self) {
  was = @state.days.get(date_of(0)) else panic("the school has this day")
  waits = was.bookings.values().flat_map(bookings => bookings.filter(each => each.paper is none))
  wait = copy @rng.choice(waits) else return
  (start, minutes) = (wait.span.start + @rng.below(wait.span.minutes()), [5, 20, 40][@rng.below(3)])
  pupils = pupil_ids.filter(id => {
    was.bookings_of(id).any(each => each.room == wait.room and each.span.has(start))
      or @rng.below(8) == 0
  })

  (before, id) = (copy @state, @exams_made.zero_pad(3))
  @state.classes.put("new", Class { teachers: [], pupils })
  request = SittingRequest { class: "new", date: date_of(0), start: ClockTime(start) }
  exam = Exam { ..@busy_exam(), minutes, requests: [request] }
  @state.exams.put(id, exam)
  @exams_made += 1
  @follow_up(:exam_added(id), before)

  var together = copy was.value
  for pupil in pupils {
    percent = @state.pupils.get(pupil)?.extra_time_percent else panic("the pupil wasn't removed")
    span = Span { start, end: start + (minutes * (100 + percent) + 99) / 100 }
    if not has_time(was, pupil, span.start, span.end) { return }
    others = was.bookings_of(pupil)
      .flat_map(each => each.span.without(span).map(part => Booking { ..each, span: part }))
    sitting = Booking { span, room: wait.room, paper: Paper { exam: id, version: 1 } }
    together.bookings[pupil] = (others + [sitting]).sorted_by(each => each.span.start)
  }

  if is_possible(together, @state) { expect on_time(@state, id) == Set.of(pupils) }
}

test "on a busy day, pupils who are all that keeps a room from being free can sit there" (
  seed: Int,
) {
  set_time_limit(5m)
  play_busy_days(seed, season => season.request_during_wait())
}

// Gives a pupil a run of short exams that clash, each shared with one other pupil, and then marks
// them away until some time in that run, or from then on.
fn Season.interrupt_a_run(edit self) {
  for id in @state.exams.all().keys()[1..] { @state.exams.remove(id) }
  for other in ["b", "c", "d", "e"] {
    @state.classes.put(other, Class { teachers: [], pupils: ["a", other] })
    start = ClockTime(570 + 15 * @rng.below(6))
    exam = Exam {
      ..@busy_exam(),
      minutes: [30, 45][@rng.below(2)],
      requests: [SittingRequest { class: other, date: date_of(0), start }],
      max_wait_minutes: [none, some(0), some(0), some(20)][@rng.below(4)],
    }

    @state.exams.put(@exams_made.zero_pad(3), exam)
    @exams_made += 1
    scheduling.update(edit @state, @now)
  }

  minute = 555 + 15 * @rng.below(10)
  times = [Span { start: 540, end: minute }, Span { start: minute, end: 780 }][@rng.below(2)]
  @set_time_away("a", date_of(0), times)
}

test "on a busy day, time away costs no version that the finished day could have kept" (seed: Int) {
  set_time_limit(5m)
  play_busy_days(seed, season => season.interrupt_a_run())
}

test "the busy days that longer runs have found fault with" {
  play_busy_days(each(-269_347_340_177, 585_880_217_430), season => season.add_busy_exam())
}

test "the cancellations that longer runs have found fault with" {
  play_busy_days(each(8_589_934_592_003, -220_081_921_077_006), season => season.cancel_sittings())
}
