// Plays random exam seasons in a small, crowded school, and has the model judge each step.
import random
import ../access
import ../days
import ../pupils as pupil_records
import ../samples { date_of }
import ../school { Class, Exam, Limits, Pupil, Room, SittingRequest }
import ../spans { ClockTime, Span }
import ../timetable { Day }
import ./judge { Change }
import ./model { Season, pupil_ids }
import ./rules

type School { rng: random.Rng, season: Season = Season {}, exams_made: Int = 0 }

fn School.set_pupil(edit self, id: Str) {
  @season.state.pupils.put(id, Pupil {
    name: id,
    extra_time_percent: if @rng.below(12) == 0 {
      1_000
    } else {
      [0, 0, 0, 10, 25, 100][@rng.below(6)]
    },
    limits: @season.state.pupils.get(id)?.limits,
  })
}

fn School.set_room(edit self, number: Int) {
  @season.state.rooms.put("{number}", Room { seats: 1 + @rng.below(5) })
}

fn School.set_class(edit self, number: Int) {
  var pupils = @season.state.pupils.all().keys()
  @rng.shuffle(edit pupils)
  @season.state.classes.put("{number}", Class {
    teachers: [],
    pupils: pupils.first_items(@rng.below(7)),
  })
}

fn School.set_day(edit self, number: Int) {
  hours = Span { start: 540 + @rng.below(3), end: 660 + @rng.below(150) }
  midnight = Moment.epoch() + 24h * number
  if midnight + 9h <= @season.now { return }
  bookings = @season.state.days.get(date_of(number))?.bookings else Map()
  (opens_at, closes_at) = (midnight + 1m * hours.start, midnight + 1m * hours.end)
  @season.state.days.put(date_of(number), Frozen.of(Day { hours, opens_at, closes_at, bookings }))
}

fn School.any_request(edit self, day_count: Int) -> SittingRequest {
  start = ClockTime([540, 540, 570, 598, 600, 660][@rng.below(6)])
  SittingRequest { class: "{@rng.below(4)}", date: date_of(@rng.below(day_count)), start }
}

fn School.set_exam(edit self, id: Str) {
  var requests = List<SittingRequest>()
  for _ in 0..=@rng.below(3) { requests.push(@any_request(2)) }
  minutes = [3, 30, 45, 60, 90][@rng.below(5)]
  limit = if @rng.below(2) == 0 { some([0, 5, 20, 20, 45][@rng.below(5)]) } else { none }
  @season.state.exams.put(id, Exam {
    title: id,
    minutes,
    requests,
    last_day: date_of(1 + @rng.below(2)),
    max_wait_minutes: limit,
  })
}

// Replaces the requests for days that haven't opened, as may be done once the exam has begun.
fn School.change_requests(edit self, id: Str, exam: Exam) {
  var requests =
    exam.requests.filter(request => @season.state.has_opened(request.date, @season.now))
  for _ in 0..@rng.below(4) {
    request = @any_request(3)
    if not @season.state.has_opened(request.date, @season.now) {
      requests.insert(@rng.below(requests.size + 1), request)
    }
  }

  latest = requests.map(request => request.date).max() else return
  @season.state.exams.put(id, Exam {
    ..exam,
    requests,
    last_day: max(latest, date_of(@rng.below(3))),
  })
}

table Step      | weight: Size {
  add_exam      | 8
  change_exam   | 4
  move_last_day | 1
  remove_exam   | 2
  set_pupil     | 2
  remove_pupil  | 1
  set_class     | 3
  remove_class  | 1
  set_room      | 2
  remove_room   | 2
  set_day       | 3
  remove_day    | 1
  let_time_pass | 3
}

// Edits the records as a route would, and books nothing yet.
fn School.make(edit self, step: Step) -> Change {
  exam_id = @rng.below(@exams_made + 1).zero_pad(3)
  match step {
    :add_exam => {
      new_id = @exams_made.zero_pad(3)
      @set_exam(new_id)
      @exams_made += 1
      return :exam_added(new_id)
    }
    :change_exam => {
      exam = @season.state.exams.get(exam_id) else return :records_untouched
      if @season.state.has_begun(exam_id, @season.now) {
        @change_requests(exam_id, exam)
      } else {
        @set_exam(exam_id)
      }

      return :exam_replaced(exam_id)
    }
    :move_last_day => {
      last_day = date_of(1 + @rng.below(2))
      _ = @season.state.exams.update(exam_id, exam => {
        if exam.requests.all(request => request.date <= last_day) { exam.last_day = last_day }
      })
    }
    :remove_exam => {
      if access.may_remove_exam(@season.state, access.officer_role, exam_id, @season.now) {
        @season.state.exams.remove(exam_id)
      }

      return :entries_changed
    }
    :set_pupil => @set_pupil(pupil_ids[@rng.below(8)])
    :remove_pupil => pupil_records.erase(edit @season.state, pupil_ids[@rng.below(8)])
    :set_class => {
      @set_class(@rng.below(4))
      return :entries_changed
    }
    :remove_class => {
      @season.state.classes.remove("{@rng.below(4)}")
      return :entries_changed
    }
    :set_room => @set_room(@rng.below(4))
    :remove_room => @season.state.rooms.remove("{@rng.below(4)}")
    :set_day => @set_day(@rng.below(3))
    :remove_day => {
      date = date_of(@rng.below(3))
      days.erase(edit @season.state, date, @season.now) catch _ {
        expect @season.opened.has(date) or not @season.state.days.has(date)
      }
    }
    :let_time_pass => {
      @season.now += 1h * @rng.below(12)
      return :records_untouched
    }
  }

  :other_records
}

fn School.step(edit self) {
  before = copy @season.state
  steps = Step.all.flat_map(step => List.filled(step.weight, step))
  change = @make(steps[@rng.below(steps.size)])
  judge.follow_up(edit @season, change, before)
}

// Changes the school's limits, or gives a pupil their own, or takes those away.
fn School.change_limits(edit self) {
  before = copy @season.state
  limits = Limits {
    rest_minutes: [0, 1, 13, 30, 240][@rng.below(5)],
    daily_minutes: [1, 63, 90, 120, 1_440, 1_440][@rng.below(6)],
  }

  if @rng.below(2) == 0 {
    @season.state.limits = limits
  } else {
    own = if @rng.below(3) == 0 { none } else { some(limits) }
    _ = @season.state.pupils.update(pupil_ids[@rng.below(8)], pupil => pupil.limits = own)
  }

  judge.follow_up_limits(edit @season, before)
}

// Gives a pupil time away on one day, or takes it from them.
fn School.change_time_away(edit self) {
  (pupil, date) = (pupil_ids[@rng.below(8)], date_of(@rng.below(3)))
  start = 530 + @rng.below(200)
  span = Span.between(start, start + [0, 1, 5, 20, 60, 300][@rng.below(6)])
  judge.set_time_away(edit @season, pupil, date, span)
}

fn play(seed: Int, has_limits: Bool, has_time_away: Bool = false) {
  var school = School { rng: random.new(seed) }
  for id in pupil_ids { school.set_pupil(id) }
  for number in 0..4 {
    school.set_room(number)
    school.set_class(number)
  }

  for number in 0..3 { school.set_day(number) }
  for _ in 0..35 {
    school.step()
    if has_limits and school.rng.below(3) == 0 { school.change_limits() }
    if has_time_away { school.change_time_away() }
    exam_ids = school.season.state.exams.all().keys()
    if school.rng.below(3) == 0 and school.rng.choice(exam_ids) is some(id) {
      judge.ask_for_better_plan(edit school.season, id)
    }

    rules.expect_all_is_well(school.season)
  }
}

test "every rule holds through a season of changes" (seed: Int) {
  set_time_limit(5m)
  play(seed, has_limits: false)
}

test "every rule holds through a season in which the limits change too" (seed: Int) {
  set_time_limit(5m)
  play(seed, has_limits: true)
}

test "every rule holds through a season in which pupils are away" (seed: Int, has_limits: Bool) {
  set_time_limit(5m)
  play(seed, has_limits, has_time_away: true)
}
