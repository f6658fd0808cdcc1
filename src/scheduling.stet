// Keeps the timetable in step with the school's records. Each route that edits those calls `update`
// in the same change, so a saved timetable is never out of date.
//
// Days that have opened stay as they are. The others are planned again, in this order:
// 1. Each keeps all that it can of its saved bookings, as keeping.stet says.
// 2. Sittings that keep their times, through time away or new limits, get new supervision.
// 3. Spared sittings, whose pupils have had another canceled that day, go back to their classes'
//    times where that costs nothing.
// 4. Pupils who have just lost a sitting are booked again. If that leaves a spared sitting worse
//    off, it all starts over, with that sitting pinned to its time and version in step 1.
// 5. Everyone else who lacks a sitting is booked. As that fills the days, step 3 is tried again,
//    and a sitting that time away cost its version may get it back.
part keeping, records

import error
import time { Date }
import ./draft { Draft, MaxWaits }
import ./planner { Candidate, Planner, Target }
import ./promises
import ./rest
import ./school { Exam, Limits, Seats }
import ./state { State }
import ./timetable { Booking, Day, Paper }

// Cancels the bookings that the records no longer allow, and books everyone who lacks a sitting.
// `afresh` names an exam whose sittings are to be booked again, except on days that have opened. A
// change to a class has to pass the state from `before` it, since a sitting with the old class
// looks like any alternative one.
pub fn update(edit state: State, now: Moment, afresh: Str? = none, before: read State? = none) {
  records = Records.of(state, now, afresh, before) else return
  for (date, day) in records.days {
    if day.phase(now) is :under_way and not records.can_go_on(date, day) { fail day_under_way() }
  }

  var plan = Plan.without_loss(records)
  plan.book_everyone_else()
  for (date, day) in plan.changed_days() { state.days.put(date, day) }
}

pub fn day_under_way() -> error.Error {
  error.conflict(
    "That would change today's sittings. Try again once the day has closed.",
    code: "day_under_way",
  )
}

// `drafts` has the days that haven't opened, and `booked` is what's now booked on any day. The last
// three gather those of each KeptDay.
type Plan {
  records: read Records,
  drafts: Map<Date, Draft> = Map(),
  booked: Booked = Booked {},
  spared: List<SavedSitting> = [],
  cut_off: List<SavedSitting> = [],
  within_limits: Set<(Text, Text)> = Set(),  // by exam and pupil
}

// The pupils who keep all their spared sittings on a day, if they can keep them all.
type Pinned = Set<(Date, Text)>

// Booking a pupil's spared sittings again may take them back to their class, but may also lose them
// one. Then that pupil is pinned. If that harms anyone else, everyone is, so there are three tries
// at most.
fn Plan.without_loss(records: Records) -> Plan {
  var pinned: Pinned = Set()
  loop {
    plan = Plan.try_with(records, pinned)
    harmed = plan.spared.filter(sitting => {
      not pinned.has((sitting.date, sitting.pupil)) and not plan.is_as_good(sitting)
    })

    if harmed.is_empty() { return plan }
    chosen = if pinned.is_empty() { harmed } else { plan.spared }
    for sitting in chosen { pinned.add((sitting.date, sitting.pupil)) }
  }
}

// Takes steps 1 to 4. Each goes before the next so that its times and seats aren't given away.
fn Plan.try_with(records: Records, pinned: Pinned) -> Plan {
  from records

  var plan = Plan { records }
  plan.keep_days(pinned)
  plan.supervise_kept_times()
  while plan.return_to_classes() {}
  plan.book_missing(:displaced)
  plan
}

// Takes step 5. Each new sitting may be the supervision that lets another go back, or replace a
// wait and so free a room for someone who was tried before it. But nothing moves once an exam has
// been booked afresh around it, or that exam's waits could decide who gets their requested time.
fn Plan.book_everyone_else(edit self) {
  loop {
    has_moved = @restore_cut_off() or (@records.afresh is none and @return_to_classes())
    if not @book_missing(:everyone) and not has_moved { break }
  }
}

fn Plan.keep_days(edit self, pinned: Pinned) {
  for (date, day) in @records.days {
    if day.phase(@records.now) is not :upcoming {
      @booked.add(date, day)
      continue
    }

    KeptDay { draft, spared, cut_off, within_limits } = @records.keep_day(date, day, pinned)
    @booked.add(date, draft.day)
    @drafts[date] = draft
    @spared.append(spared)
    @cut_off.append(cut_off)
    for sitting in within_limits { @within_limits.add((sitting.paper().exam, sitting.pupil)) }
  }
}

// Books these sittings at the times that they had, with whichever versions allow that, if there are
// rooms.
fn Plan.supervise_kept_times(edit self) {
  for sitting in copy @cut_off {
    old_place = @records.as_it_was(sitting)
    @with_planner(
      sitting.paper().exam,
      (planner, drafts) => planner.place_at(edit drafts, old_place),
    )
  }

  if not @within_limits.is_empty() { @book_missing(:within_limits) }
}

// Moves each spared sitting that's booked to its class's time, if that needs no other sitting to
// move, and no new version. Returns whether any did.
fn Plan.return_to_classes(edit self) -> Bool {
  var has_moved = false
  placed = @spared.filter(sitting => @booked.has(sitting.paper().exam, sitting.pupil))
  for exam_id, sittings in placed.group_by(sitting => copy sitting.paper().exam) {
    versions = @records.had.versions.get(exam_id)?.keys() else panic("the sittings had versions")
    targets = sittings.filter_map(sitting => @records.request_for(sitting).requested_time())
    if @with_planner(exam_id, (planner, drafts) => planner.move(edit drafts, targets, versions)) {
      has_moved = true
    }
  }

  has_moved
}

// Gives each sitting that was cut off its old time and version back, if the pupil's day as it now
// is can supervise it. Returns whether any got them.
fn Plan.restore_cut_off(edit self) -> Bool {
  var has_restored = false
  for sitting in copy @cut_off {
    Paper { exam, version } = sitting.paper()
    old_place = @records.as_it_was(sitting)
    if @with_planner(exam, (planner, drafts) => planner.move(edit drafts, [old_place], [version])) {
      has_restored = true
    }
  }

  has_restored
}

// Whose turn it is to be booked. Those `within_limits` are only tried at their requested times. The
// `displaced` have just lost a sitting, other than for an exam that's booked afresh.
type Turn = within_limits | displaced | everyone

fn Plan.has_turn(self, turn: Turn, exam_id: Str, pupil: Str) -> Bool {
  match turn {
    :within_limits => @within_limits.has((exam_id, pupil))
    :displaced => exam_id != @records.afresh and @records.had.has(exam_id, pupil)
    :everyone => true
  }
}

// Goes through the exams in the order that they were requested, and books the pupils whose turn it
// is, unless they have a sitting. Returns whether it booked anyone.
fn Plan.book_missing(edit self, turn: Turn) -> ignorable Bool {
  var has_booked = false
  for exam_id, current in @records.exams {
    var missing = List<Candidate>()
    for pupil, candidate in current.enrolled {
      if not @booked.has(exam_id, pupil) and @has_turn(turn, exam_id, pupil) {
        missing.push(candidate)
      }
    }

    has_booked_here = @with_planner(exam_id, (planner, drafts) => {
      planner.place(edit drafts, missing, at_any_time: turn is not :within_limits)
    })

    if has_booked_here { has_booked = true }
  }

  has_booked
}

// Records the versions that `book` leaves in use, and the pupils whom it says that it has booked.
// Returns whether there were any.
fn Plan.with_planner(
  edit self,
  exam_id: Str,
  book: fn(edit Planner, edit Map<Date, Draft>) -> List<Text>,
) -> ignorable Bool {
  current = @records.exams.get(exam_id) else panic("only a current exam is booked")
  versions = @booked.versions.swap_remove(exam_id) else Map()
  var planner = Planner { exam_id, exam: current.exam, versions }
  pupils = book(edit planner, edit @drafts)
  @booked.versions[exam_id] = planner.versions
  @booked.pupils.get_or_insert(exam_id, Set()).extend(pupils)
  not pupils.is_empty()
}

// Returns whether the pupil now sits that exam on a version that it had already, on the same day or
// the requested one, and hasn't lost their requested time.
fn Plan.is_as_good(self, was: SavedSitting) -> Bool {
  (exam_id, request) = (was.paper().exam[..], @records.request_for(was))
  [was.date, request.date].any(date => {
    sitting = @drafts.get(date)?.day.sitting_of(was.pupil, exam_id) else return false
    sitting.paper is some(paper)
      and @records.had.has_paper(paper)
      and (request.is_for(date, sitting) or not request.is_for(was.date, was.booking))
  })
}

fn Plan.changed_days(self) -> List<(Date, Frozen<Day>)> {
  @records.days.filter_map(((date, saved)) => {
    draft = try @drafts.get(date)
    if draft.day == saved.value { none } else { (date, Frozen.of(draft.day)) }
  })
}
