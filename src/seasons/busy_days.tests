// The random seasons seldom have a long wait where rooms are short, so each of these tests plays
// many small schools that do. Their exams are all requested for the first day, at any half hour.
import random
import ../samples { date_of }
import ../scheduling
import ../school { Class, Exam, Pupil, Room, SittingRequest }
import ../spans { ClockTime, Span }
import ../timetable { Day }
import ./judge
import ./model { Season, pupil_ids }
import ./rules

type School { rng: random.Rng, season: Season, exams_made: Int = 0 }

fn School.new(seed: Int) -> School {
  var school = School { rng: random.new(seed), season: Season { excuses_freed_rooms: true } }
  for id in pupil_ids {
    percent = [0, 0, 0, 0, 0, 12, 25][school.rng.below(7)]
    school.season.state.pupils.put(id, Pupil { name: id, extra_time_percent: percent })
  }

  for number in 0..2 + school.rng.below(3) { school.set_room(number) }
  for number in 0..4 {
    var pupils = copy pupil_ids
    school.rng.shuffle(edit pupils)
    class = Class { teachers: [], pupils: pupils.first_items(1 + school.rng.below(3)) }
    school.season.state.classes.put("{number}", class)
  }

  for number in 0..=school.rng.below(2) {
    midnight = Moment.epoch() + 24h * number
    day = Day {
      hours: Span { start: 540, end: 780 },
      opens_at: midnight + 9h,
      closes_at: midnight + 13h,
    }

    school.season.state.days.put(date_of(number), Frozen.of(day))
  }

  for _ in 0..2 + school.rng.below(4) { school.add_exam() }
  school
}

fn School.set_room(edit self, number: Int) {
  @season.state.rooms.put("{number}", Room { seats: 1 + @rng.below(5) })
}

fn School.any_exam(edit self) -> Exam {
  minutes = [30, 30, 45, 60, 120][@rng.below(5)]
  requests = List.filled_by(1 + @rng.below(4), _ => SittingRequest {
    class: "{@rng.below(4)}",
    date: date_of(0),
    start: ClockTime(540 + 30 * @rng.below((240 - minutes) / 30 + 1)),
  })

  limit = [none, none, none, some(0), some(35)][@rng.below(5)]
  Exam { title: "An exam", minutes, requests, last_day: date_of(1), max_wait_minutes: limit }
}

fn School.add_exam(edit self) {
  before = copy @season.state
  (id, exam) = (@exams_made.zero_pad(3), @any_exam())
  @season.state.exams.put(id, exam)
  @exams_made += 1
  judge.follow_up(edit @season, :exam_added(id), before)
}

// Judges each school once `change` has been made to it.
fn play_busy_days(seed: Int, change: fn(edit School)) {
  for number in 0..20 {
    var school = School(seed +% number *% 1_000_003)
    change(edit school)
    rules.expect_all_is_well(school.season)
  }
}

test "on a busy day, an exam's waits cost none of its pupils their time" (seed: Int) {
  set_time_limit(5m)
  play_busy_days(seed, school => school.add_exam())
}

// Deletes or moves an exam, or takes a pupil out of a class.
fn School.cancel_sittings(edit self) {
  before = copy @season.state
  id = @rng.below(@exams_made).zero_pad(3)
  match @rng.below(3) {
    0 => {
      @season.state.exams.remove(id)
      judge.follow_up(edit @season, :entries_changed, before)
    }
    1 => {
      exam = @any_exam()
      @season.state.exams.put(id, exam)
      judge.follow_up(edit @season, :exam_replaced(id), before)
    }
    else => {
      _ = @season.state.classes.update("{@rng.below(4)}", class => _ = class.pupils.pop())
      judge.follow_up(edit @season, :entries_changed, before)
    }
  }
}

test "on a busy day, a canceled sitting costs its pupil no other that could have stayed" (
  seed: Int,
) {
  set_time_limit(5m)
  play_busy_days(seed, school => school.cancel_sittings())
}

// Removes a room or makes it smaller, and may first add another.
fn School.take_seats_away(edit self) {
  if @rng.below(2) == 0 { @set_room(4) }
  scheduling.update(edit @season.state, @season.now)
  before = copy @season.state
  id = "{@rng.below(2)}"
  if @rng.below(2) == 0 {
    @season.state.rooms.remove(id)
  } else {
    @season.state.rooms.put(id, Room { seats: 1 })
  }

  judge.follow_up(edit @season, :other_records, before)
  judge.expect_only_rooms_changed(@season, id, since: before)
}

test "on a busy day, pupils who lose their seats only change rooms if another can take them" (
  seed: Int,
) {
  set_time_limit(5m)
  play_busy_days(seed, school => school.take_seats_away())
}

// Requests an exam for some pupils, at a time when the first of them is waiting.
fn School.request_during_wait(edit self) {
  was = @season.state.days.get(date_of(0)) else panic("the school has this day")
  waits = was.bookings.values().flat_map(bookings => bookings.filter(each => each.paper is none))
  wait = copy @rng.choice(waits) else return
  (start, minutes) = (wait.span.start + @rng.below(wait.span.minutes()), [5, 20, 40][@rng.below(3)])
  pupils = pupil_ids.filter(id => {
    was.bookings_of(id).any(each => each.room == wait.room and each.span.has(start))
      or @rng.below(8) == 0
  })

  (before, id) = (copy @season.state, @exams_made.zero_pad(3))
  @season.state.classes.put("new", Class { teachers: [], pupils })
  request = SittingRequest { class: "new", date: date_of(0), start: ClockTime(start) }
  exam = Exam { ..@any_exam(), minutes, requests: [request] }
  @season.state.exams.put(id, exam)
  @exams_made += 1
  judge.follow_up(edit @season, :exam_added(id), before)
  judge.expect_sitting_where_waiting(@season, id, wait.room, was)
}

test "on a busy day, pupils who are all that keeps a room from being free can sit there" (
  seed: Int,
) {
  set_time_limit(5m)
  play_busy_days(seed, school => school.request_during_wait())
}

// Gives a pupil a run of short exams that clash, each shared with one other pupil, and then marks
// them away until some time in that run, or from then on.
fn School.interrupt_a_run(edit self) {
  for id in @season.state.exams.all().keys()[1..] { @season.state.exams.remove(id) }
  for other in ["b", "c", "d", "e"] {
    @season.state.classes.put(other, Class { teachers: [], pupils: ["a", other] })
    start = ClockTime(570 + 15 * @rng.below(6))
    exam = Exam {
      ..@any_exam(),
      minutes: [30, 45][@rng.below(2)],
      requests: [SittingRequest { class: other, date: date_of(0), start }],
      max_wait_minutes: [none, some(0), some(0), some(20)][@rng.below(4)],
    }

    @season.state.exams.put(@exams_made.zero_pad(3), exam)
    @exams_made += 1
    scheduling.update(edit @season.state, @season.now)
  }

  minute = 555 + 15 * @rng.below(10)
  times = [Span { start: 540, end: minute }, Span { start: minute, end: 780 }][@rng.below(2)]
  judge.set_time_away(edit @season, "a", date_of(0), times)
}

test "on a busy day, time away costs no version that the finished day could have kept" (seed: Int) {
  set_time_limit(5m)
  play_busy_days(seed, school => school.interrupt_a_run())
}
