// Rest and daily limits.
import tasks
import server/scenarios { Reply, anonymous, kill, start }
import ./schools { set_up_mocks }
import ./steps {
  ask, exam_form, log_in, monday, path_of, put_limits, put_pupil, put_room, request_exam,
  sittings_in, skip_to, timetable_of, tuesday, versions_and_copies, with_server,
}

with scenarios

fn limits_in(reply: Reply) -> (Int, Int) {
  expect reply.status() == 200
  (reply.int_at("rest_minutes"), reply.int_at("daily_minutes"))
}

test "a rest is supervised to save a version, unless that's too long a wait" {
  may_wait = each(true, false)
  with_server(() => {
    officer = set_up_mocks()
    _ = put_limits(officer, 20, 1_440)
    _ = request_exam(officer, "maths")
    if may_wait {
      art = request_exam(officer, "art")
      expect timetable_of(officer, "ann")
        == ["09:00-10:12 sitting", "10:12-10:35 supervised_wait", "10:35-11:47 sitting"]
      expect art.json_at("versions") == `[{"version":1,"copies":2}]`
      expect art.text_at("clashes.0.pupil") == "ann" and art.json_at("limited") == "[]"
    } else {
      art = officer.post("/exams", exam_form([ask("art")], max_wait: 10))
      expect timetable_of(officer, "ann") == ["09:00-10:12 sitting", "10:35-11:47 sitting"]
      expect sittings_in(art) == ["bo {monday} 09:00-10:00 v1", "ann {monday} 10:35-11:47 v2"]
    }
  })
}

test "a pupil's rest comes before the requested time, to the minute" {
  (at, bo, ann) =
    each(("10:31", "10:31-11:31", "10:35-11:47"), ("10:32", "10:32-11:32", "10:32-11:44"))
  with_server(() => {
    officer = set_up_mocks()
    _ = put_limits(officer, 20, 1_440)
    _ = request_exam(officer, "maths")
    art = request_exam(officer, "art", at)
    expect art.int_at("versions_needed") == 1 and timetable_of(officer, "bo") == ["{bo} sitting"]
    expect timetable_of(officer, "ann") == ["09:00-10:12 sitting", "{ann} sitting"]
    expect art.json_at("clashes") == "[]"
    expect art.json_at("limited")
      == if at == "10:31" { `[{"pupil":"ann","date":"2035-06-04","limit":"rest"}]` } else { "[]" }
  })
}

test "a sitting that's over the daily limit with extra time goes on another day" {
  (daily, own) = each((143, none), (144, none), (143, some(144)))
  with_server(() => {
    officer = set_up_mocks()
    _ = put_limits(officer, 0, daily)
    if own is some(minutes) { _ = put_limits(officer, 0, minutes, "/pupils/ann/limits") }
    _ = request_exam(officer, "maths")
    art = request_exam(officer, "art", "14:00")
    if (own else daily) == 143 {
      expect sittings_in(art) == ["bo {monday} 14:00-15:00 v1", "ann {tuesday} 14:00-15:12 v2"]
      expect art.json_at("limited") == `[{"pupil":"ann","date":"2035-06-04","limit":"daily"}]`
    } else {
      expect sittings_in(art) == ["ann {monday} 14:00-15:12 v1", "bo {monday} 14:00-15:00 v1"]
    }
  })
}

test "a pupil whom the daily limit leaves unplaced is booked once it's raised" {
  with_server(() => {
    officer = set_up_mocks()
    _ = put_limits(officer, 0, 60)
    expect sittings_in(request_exam(officer, "maths")) == ["ann {monday} 09:00-10:12 v1"]
    art = officer.post("/exams", exam_form([ask("art", "14:00")], last_day: monday))
    expect art.json_at("unplaced") == `[{"pupil":"ann","reason":"needs_rest"}]`

    expect put_limits(officer, 0, 144).body
      == `{"rest_minutes":0,"daily_minutes":144,"changed_pupils":["ann"]}`
    expect sittings_in(officer.get(path_of(art)))
      == ["ann {monday} 14:00-15:12 v1", "bo {monday} 14:00-15:00 v1"]
  })
}

test "a pupil's own limits move their later sitting, and last until they're deleted" {
  with_server(() => {
    officer = set_up_mocks()
    art = path_of(request_exam(officer, "art", "10:15"))
    _ = request_exam(officer, "maths")
    expect timetable_of(officer, "ann") == ["09:00-10:12 sitting", "10:15-11:27 sitting"]
    bo = officer.get("/pupils/bo/timetable").body

    expect put_limits(officer, 30, 1_440, "/pupils/ann/limits").body
      == `{"rest_minutes":30,"daily_minutes":1440,"changed_pupils":["ann"]}`
    rested: List<Text> = ["09:00-10:12 sitting", "10:45-11:57 sitting"]
    expect timetable_of(officer, "ann") == rested
      and versions_and_copies(officer.get(art)) == (1, 2)
    expect officer.get("/pupils/bo/timetable").body == bo

    expect officer.put("/pupils/ann", `{"name":"Anne","extra_time_percent":20}`).status() == 200
    expect limits_in(officer.get("/pupils/ann/limits")) == (30, 1_440)
    expect limits_in(officer.get("/pupils/bo/limits")) == (0, 1_440)

    expect officer.delete("/pupils/ann/limits").body
      == `{"rest_minutes":0,"daily_minutes":1440,"changed_pupils":[]}`
    expect timetable_of(officer, "ann") == rested
  })
}

test "a pupil returns to the school's limits when theirs, or they, are removed" {
  with_server(() => {
    officer = set_up_mocks()
    for id in ["ann", "bo"] { _ = put_limits(officer, 0, 1_440, "/pupils/{id}/limits") }
    _ = request_exam(officer, "maths")
    _ = request_exam(officer, "art", "10:15")
    expect put_limits(officer, 30, 300).json_at("changed_pupils") == "[]"
    expect officer.delete("/pupils/ann/limits").body
      == `{"rest_minutes":30,"daily_minutes":300,"changed_pupils":["ann"]}`

    _ = officer.delete("/pupils/bo")
    _ = put_pupil(officer, "bo")
    expect limits_in(officer.get("/pupils/bo/limits")) == (30, 300)
    expect limits_in(officer.delete("/pupils/bo/limits")) == (30, 300)
  })
}

test "new limits leave an open day alone, and it holds nothing up" {
  with_server(() => {
    officer = set_up_mocks()
    for date in [monday, tuesday] {
      _ = request_exam(officer, "maths", date: date)
      _ = request_exam(officer, "art", "10:15", date)
    }

    skip_to(9h)
    today = officer.get("/days/{monday}/timetable").body
    expect limits_in(put_limits(officer, 30, 1_440)) == (30, 1_440)
    expect timetable_of(officer, "ann")[2..] == ["09:00-10:12 sitting", "10:45-11:57 sitting"]
    ann = officer.get("/pupils/ann/timetable").body
    expect put_room(officer, "office", 1).status() == 200
    expect put_pupil(officer, "ann", 20).status() == 200

    kill()
    start([])
    expect limits_in(officer.get("/limits")) == (30, 1_440)
    expect officer.get("/days/{monday}/timetable").body == today
    expect officer.get("/pupils/ann/timetable").body == ann
  })
}

test "both limits are needed, and have to be in range" {
  path = each("/limits", "/pupils/ann/limits")
  with_server(() => {
    officer = set_up_mocks()
    for (reply, field) in [
      (put_limits(officer, -1, 60, path), "rest_minutes"),
      (put_limits(officer, 241, 60, path), "rest_minutes"),
      (officer.put(path, `{"daily_minutes":60}`), "rest_minutes"),
      (put_limits(officer, 20, 0, path), "daily_minutes"),
      (put_limits(officer, 20, 1_441, path), "daily_minutes"),
      (officer.put(path, `{"rest_minutes":20}`), "daily_minutes"),
    ] {
      expect reply.status() == 400 and reply.text_at("field") == field
    }

    expect limits_in(officer.get(path)) == (0, 1_440)
    expect limits_in(put_limits(officer, 240, 1, path)) == (240, 1)
  })
}

test "a teacher sees the school's limits and their pupils', and changes none" {
  with_server(() => {
    officer = set_up_mocks()
    tess = log_in("tess")
    for path in ["/limits", "/pupils/ann/limits"] {
      expect put_limits(tess, 20, 60, path).status() == 403
      expect limits_in(tess.get(path)) == (0, 1_440) and anonymous().get(path).status() == 401
    }

    expect tess.delete("/pupils/ann/limits").status() == 403
    expect tess.get("/pupils/bo/limits").status() == 404

    unknown = "/pupils/cy/limits"
    for reply in [
      officer.get(unknown),
      put_limits(officer, 20, 60, unknown),
      officer.delete(unknown),
    ] {
      expect reply.status() == 404
    }
  })
}

test "limits that are set while an exam is requested and the pupil is saved are kept" {
  with_server(() => {
    officer = set_up_mocks()
    _ = request_exam(officer, "maths")
    _ = simulate(only: [], () => tasks.map_index(3, at => match at {
      0 => request_exam(officer, "art", "10:15")
      1 => put_limits(officer, 30, 1_440, "/pupils/ann/limits")
      else => put_pupil(officer, "ann", 25)
    }))

    expect timetable_of(officer, "ann") == ["09:00-10:15 sitting", "10:45-12:00 sitting"]
  })
}
