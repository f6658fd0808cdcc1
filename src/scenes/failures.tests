// Crashes, disk failures and simultaneous requests. Rebooking, limits and time away each have a
// race of their own, among their scenes.
import tasks
import server/scenarios { Reply, TestClient, kill, start }
import ./schools { set_up_maths_and_art }
import ./steps { put_pupil, request_exam, timetable_of, with_server }

with scenarios

fn request_once(teacher: TestClient, class: Str) -> Reply {
  request_exam(teacher.with_header("idempotency-key", class), class)
}

// This runs many times, with other orders of the two requests, and with crashes and disk failures.
test "whatever fails, two exams requested at once are each booked once" {
  set_time_limit(5m)
  with_server(() => {
    (_, tess) = set_up_maths_and_art()
    subjects = ["maths", "art"]
    replies = simulate(() => tasks.map_index(2, at => request_once(tess, subjects[at])))
    for reply in replies {
      if reply.end is :status(201) { expect tess.get("/exams").contains(reply.text_at("id")) }
    }

    for class in subjects { expect request_once(tess, class).status() == 201 }
    expect tess.get("/exams").int_at("exams.size") == 2
    times = timetable_of(tess, "ann").map(line => copy line[..11])
    expect times == ["09:00-10:12", "10:12-10:15", "10:15-11:27"]
  })
}

test "extra time that's entered while an exam is being requested is given" {
  with_server(() => {
    (officer, tess) = set_up_maths_and_art()
    _ = simulate(only: [], () => tasks.map_index(2, at => {
      if at == 0 { request_once(tess, "maths") } else { put_pupil(officer, "bo", 50) }
    }))

    expect timetable_of(tess, "bo", with_rooms: true) == ["09:00-10:30 hall sitting"]
  })
}

test "a start in the same zone saves nothing, so it works on a full disk" {
  with_server(() => {
    (officer, _) = set_up_maths_and_art()
    kill()
    scenarios.set_disk_fault(:full)
    start([])
    expect officer.get("/days").int_at("days.size") == 2
  })
}
