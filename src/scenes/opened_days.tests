// What can still change once a day has opened, and an exam has begun.
import server/scenarios { Reply, wait }
import ./schools { set_up_maths_and_art, set_up_school, set_up_week }
import ./steps {
  ask, exam_form, monday, path_of, put_class, put_pupil, request_exam, sittings_in, skip_to,
  timetable_of, tuesday, versions_and_copies, wednesday, with_server,
}

with scenarios

fn says_begun(reply: Reply) -> Bool {
  reply.status() == 409 and reply.text_at("error") == "exam_has_begun"
}

test "a version that has been sat is never used again" {
  with_server(() => {
    (officer, tess) = set_up_maths_and_art()
    one_day_only = exam_form([ask("art")], last_day: monday)
    path = path_of(tess.post("/exams", one_day_only))
    wait(24h)
    expect tess.delete(path).text_at("error") == "exam_has_begun"
    expect officer.delete("/rooms/hall").text_at("error") == "day_under_way"
    expect officer.delete("/days/{monday}").text_at("error") == "day_has_opened"

    wait(8h)
    expect officer.delete("/days/{monday}").text_at("error") == "day_in_use"
    expect tess.put(path, exam_form([ask("art", date: tuesday)])).text_at("error")
      == "exam_has_begun"
    _ = put_class(officer, "art", [], ["ann", "bo", "cy"])
    expect officer.get(path).json_at("unplaced") == `[{"pupil":"bo","reason":"no_day_left"}]`
    extended = officer.put(path, exam_form([ask("art")]))
    expect extended.json_at("versions") == `[{"version":1,"copies":2},{"version":2,"copies":1}]`

    expect officer.delete(path).text_at("error") == "exam_has_begun"
    wait(24h)
    expect officer.delete(path).status() == 204
    expect officer.delete("/days/{monday}").status() == 204
  })
}

test "an exam that has begun is only removed by the officer, once it's over" {
  with_server(() => {
    (officer, tess, path) = set_up_week()
    skip_to(16h)
    report = tess.get(path).body
    expect says_begun(tess.delete(path)) and says_begun(officer.delete(path))
    expect tess.get(path).body == report

    wait(24h)
    expect says_begun(tess.delete(path)) and officer.delete(path).status() == 204
  })
}

test "a class is moved after another has sat the exam, and isn't given its version" {
  time_of_day = each(9h, 16h)
  with_server(() => {
    (_, tess, path) = set_up_week()
    skip_to(time_of_day)
    moved = tess.put(path, exam_form([ask("x"), ask("y", "10:00", wednesday)]))
    expect versions_and_copies(moved) == (2, 2)
    expect sittings_in(moved) == ["a {monday} 09:00-10:00 v1", "b {wednesday} 10:00-11:00 v2"]
  })
}

test "once an exam has begun, only requests for the days to come can change" {
  with_server(() => {
    (officer, tess, path) = set_up_week()
    skip_to(16h)
    (x, y) = (ask("x"), ask("y", date: tuesday))
    for form in [
      exam_form([x, y], minutes: 45),
      exam_form([x, y], max_wait: 30),
      exam_form([ask("x", date: wednesday), y]),
      exam_form([ask("x", "10:00"), y]),
      exam_form([y]),
      exam_form([x, ask("y")]),
    ] {
      expect says_begun(tess.put(path, form))
    }

    expect versions_and_copies(tess.put(path, exam_form([x]))) == (1, 1)
    expect officer.delete(path).status() == 204
  })
}

test "a class that's added once an exam has begun leaves out those who have sat it" {
  time_of_day = each(9h, 16h)
  with_server(() => {
    (_, tess, path) = set_up_week()
    skip_to(time_of_day)
    added = tess.put(path, exam_form([ask("z", date: tuesday), ask("x"), ask("y", date: tuesday)]))
    expect versions_and_copies(added) == (2, 3)
    expect sittings_in(added)
      == ["a {monday} 09:00-10:00 v1", "b {tuesday} 09:00-10:00 v2", "c {tuesday} 09:00-10:00 v2"]
  })
}

test "the usual checks apply to requests for the days to come, and not to the others" {
  with_server(() => {
    (officer, tess, path) = set_up_week()
    skip_to(16h)
    x = ask("x")
    for (added, field) in [
      (ask("music", date: tuesday), "requests[0].class"),
      (ask("x", date: tuesday), "requests[1].class"),
      (ask("y", date: "2035-06-07"), "requests[0].date"),
      (ask("y", "15:01", tuesday), "requests[0].start"),
    ] {
      expect tess.put(path, exam_form([added, x])).text_at("field") == field
    }

    _ = officer.delete("/classes/x")
    expect versions_and_copies(tess.put(path, exam_form([x, ask("y", date: wednesday)]))) == (2, 2)
  })
}

test "a sitting and its version still count once every request is for a later day" {
  with_server(() => {
    (officer, tess, path) = set_up_week()
    _ = officer.put(path, exam_form([ask("x")]))
    _ = officer.delete("/days/{monday}")
    skip_to(24h + 16h)
    expect sittings_in(tess.put(path, exam_form([ask("z", date: wednesday)])))
      == ["a {tuesday} 09:00-10:00 v1", "c {wednesday} 09:00-10:00 v2"]
  })
}

test "a pupil whose class is dropped during their day keeps their sitting" {
  with_server(() => {
    // Tuesday is removed on Monday evening, so b sits on Wednesday, which then opens.
    (officer, tess, path) = set_up_week()
    skip_to(16h)
    _ = officer.delete("/days/{tuesday}")
    wait(41h)
    both = exam_form([ask("x"), ask("y", date: tuesday)], last_day: tuesday)
    expect tess.put(path, both).text_at("error") == "day_under_way"
    expect put_class(officer, "y", [], []).text_at("error") == "day_under_way"
    expect officer.delete("/classes/y").text_at("error") == "day_under_way"

    without_y = exam_form([ask("x")], last_day: monday)
    expect tess.put(path, without_y).status() == 200

    // That doesn't hold up other changes, and the sitting is as fixed as it was.
    expect tess.put(path, exam_form([ask("x")], last_day: monday, title: "A quiz")).status() == 200
    expect put_pupil(officer, "c", 25).status() == 200
    expect put_pupil(officer, "b", 25).text_at("error") == "day_under_way"
    expect officer.delete("/pupils/b").text_at("error") == "day_under_way"
    expect officer.delete("/rooms/hall").text_at("error") == "day_under_way"
    expect says_begun(officer.delete(path))
    expect sittings_in(tess.get(path))
      == ["a {monday} 09:00-10:00 v1", "b {wednesday} 09:00-10:00 v2"]
  })
}

test "a past day keeps the ids of an exam and a pupil that are removed" {
  with_server(() => {
    officer = set_up_school([("maths", ["ann"])], rooms: ["hall"])
    maths = request_exam(officer, "maths")
    skip_to(13h)
    expect officer.delete(path_of(maths)).status() == 204
    expect timetable_of(officer, "ann") == ["09:00-10:00 sitting"]
    ann = officer.get("/pupils/ann/timetable")
    expect ann.text_at("entries.0.exam") == maths.text_at("id")
    expect ann.int_at("entries.0.version") == 1 and not ann.contains("title")

    expect officer.delete("/pupils/ann").status() == 204
    expect officer.get("/days/{monday}/timetable").json_at("entries.0.pupils") == `["ann"]`
  })
}

table Weekday | date: Str | opens: Duration {
  mon         | monday    | 9h
  tue         | tuesday   | 33h
  wed         | wednesday | 57h
}

table Group | pupils: Str {
  x         | "a"
  y         | "b"
  z         | "ac"
}

// `ask` puts a class's request first, or drops it. `next_bell` waits for a day to open or close.
type WeekStep = ask(Group, Weekday?) | shorten | remove(by_officer: Bool) | next_bell
type WeekSteps = List<WeekStep> where it.size <= 16

// What the teacher knows of her exam, and the time since the start of Monday.
type Week { requests: List<(Group, Weekday)>, sittings: List<Text>, clock: Duration }

fn Week.opened(self) -> List<Weekday> { Weekday.all.filter(day => day.opens <= @clock) }

fn Week.fixed_requests(self) -> Set<(Group, Weekday)> {
  Set.of(@requests.filter(((_, day)) => @opened().has(day)))
}

fn Week.sat(self) -> List<Text> {
  @sittings.filter(line => @opened().any(day => line.contains(day.date)))
}

fn Week.is_over(self) -> Bool {
  Weekday.all.all(
    day => day.opens + 7h <= @clock or not @sittings.any(line => line.contains(day.date))
  )
}

fn Week.form(self, minutes: Int = 60) -> Text {
  exam_form(@requests.map(((group, day)) => ask(group.name, date: day.date)), minutes)
}

// Those who have sat the exam have no other sitting. The rest sit when their first class does, and
// get a version that nobody has seen.
fn Week.expect_fresh_papers(self) {
  sat = @sat()
  to_come = @sittings.filter(line => not sat.has(line))
  for pupil in ["a", "b", "c"] {
    own = to_come.filter(line => line.starts_with(pupil))
    if @requests.first_where(((group, _)) => group.pupils.contains(pupil)) is some((_, day))
        and not sat.any(line => line.starts_with(pupil)) {
      expect own.size == 1 and own[0].contains(day.date)
      expect not sat.any(line => line.ends_with(own[0].last_bytes(2)))
    } else {
      expect own.is_empty()
    }
  }
}

test "whatever is done to an exam that has begun, just the days to come change" (steps: WeekSteps) {
  set_time_limit(5m)
  with_server(() => {
    (officer, tess, path) = set_up_week()
    skip_to(9h)
    var week = Week {
      requests: [(:x, :mon), (:y, :tue)],
      sittings: sittings_in(tess.get(path)),
      clock: 9h,
    }

    for step in steps {
      match step {
        :ask(group, weekday) => {
          var asked = copy week
          asked.requests.retain(((other, _)) => other != group)
          if weekday is some(day) { asked.requests.insert(0, (group, day)) }
          reply = tess.put(path, asked.form())
          if asked.requests.is_empty() {
            expect reply.status() == 400
          } else if asked.fixed_requests() != week.fixed_requests() {
            expect says_begun(reply)
          } else {
            expect reply.status() == 200
            asked.sittings = sittings_in(reply)
            expect asked.sat() == week.sat()
            week = asked
          }
        }
        :shorten => expect says_begun(tess.put(path, week.form(45)))
        :remove(by_officer) => {
          reply = if by_officer { officer.delete(path) } else { tess.delete(path) }
          if by_officer and week.is_over() {
            expect reply.status() == 204
            return
          }

          expect says_begun(reply)
        }
        :next_bell => {
          week.clock += if Weekday.all.any(day => day.opens == week.clock) { 7h } else { 17h }
          skip_to(week.clock)
        }
      }

      expect sittings_in(tess.get(path)) == week.sittings
      week.expect_fresh_papers()
    }
  })
}
