// Gives sittings an exact time: the one that they had, or their class's.
part of planner

// One exact time to give a sitting, with no alternative.
pub data Target { pupil: Str, limits: Limits, date: Date, span: Span, room: RoomChoice }

// Returns none if the sitting would run past midnight.
pub fn Candidate.requested_time(self) -> Target? {
  Target { pupil: @pupil, limits: @limits, date: @date, span: try @span(), room: :anywhere }
}

fn Target.has_time(self, diary: Diary) -> Bool {
  diary.availability(@limits, @span.start, @span.minutes()) is :has_time
}

fn Target.sitting(self, paper: Paper) -> Sitting {
  Sitting { pupil: @pupil, paper, span: @span, room: @room }
}

// Books a sitting at the target, on whichever version suits it best, if there's a room. Like
// `place`, it returns those who are booked.
pub fn Planner.place_at(edit self, edit drafts: Map<Date, Draft>, target: Target) -> List<Text> {
  edit draft = drafts.get(target.date) else return []
  paper = @best_paper(edit draft, target.date, [target.pupil], (trial, tried) => {
    Int(target.has_time(trial.diary(target.pupil)) and trial.book(target.sitting(tried)))
  }) else return []

  @versions[paper.version] = target.date
  if draft.book(target.sitting(paper)) { [target.pupil] } else { [] }
}

// Moves sittings that are booked already to their targets, on one of these `versions`, wherever the
// rest of the pupil's day can stay. Returns those who have moved.
pub fn Planner.move(
  edit self,
  edit drafts: Map<Date, Draft>,
  targets: [Target],
  versions: [Int],
) -> List<Text> {
  var moved = List<Text>()
  movable = targets
    .filter(target => @can_try_moving(drafts, target, versions))
    .sorted_by(target => -target.span.minutes())  // as for `longest_first`
  for _, group in movable.group_by(target => (target.date, target.span.start)) {
    // If they went one by one, the first would have to wait for those who were still to come.
    if @move_together(edit drafts, group, versions) {
      moved.append(group.map(target => copy target.pupil))
    } else if group.size > 1 {
      for target in group {
        if @move_together(edit drafts, [target], versions) { moved.push(target.pupil) }
      }
    }
  }

  moved
}

// Returns whether the pupil isn't there already, and would have time without their present sitting.
fn Planner.can_try_moving(self, drafts: Map<Date, Draft>, target: Target, versions: [Int]) -> Bool {
  draft = drafts.get(target.date) else return false
  if draft.day.sitting_of(target.pupil, @exam_id) is some(own)
      and own.span.start == target.span.start
      and own.paper is some(paper)
      and versions.has(paper.version) {
    return false
  }

  diary = draft.diary(target.pupil)
  others = diary.bookings.filter(booking => booking.paper?.exam != @exam_id)
  target.has_time(Diary { ..diary, bookings: others })
}

// Moves all of a group that shares a time, or changes nothing. Prefers the least waiting.
fn Planner.move_together(
  edit self,
  edit drafts: Map<Date, Draft>,
  group: [Target],
  versions: [Int],
) -> Bool {
  (date, pupils) = (group[0].date, group.map(target => copy target.pupil))
  untouched = @save_point(drafts, pupils)
  destination = drafts.get(date) else panic("the group has time on this day")
  papers = @versions_on(date)
    .filter(version => versions.has(version))
    .map(version => @paper(version))
    .sorted_by(paper => destination.minutes_to_wait(group[0].sitting(paper)))
  for paper in papers {
    new: Map<Text, Sitting> = Map.of(group, target => (target.pupil, target.sitting(paper)))
    is_moved = Set.of(@versions.values()).keys().all(day => {
      edit draft = drafts.get(day) else return true
      draft.replace_sittings(@exam_id, pupils, if day == date { new } else { Map() })
    })

    if is_moved {
      @versions =
        @versions.filter((version, day) => drafts.get(day)?.uses_paper(@paper(version)) != false)
      return true
    }

    roll_back(edit drafts, untouched)
  }

  false
}
