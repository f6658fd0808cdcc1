// Starting again with another SCHOOL_ZONE.
import server/scenarios { start, wait }
import ./schools { set_up_maths_and_art }
import ./steps { ask, exam_form, path_of, put_pupil, request_exam, skip_to, tuesday, with_server }

with scenarios

// The days were entered on London's clock. At 08:00 there on Monday, it's 17:00 in Sydney.
test "an exam that has been sat can't be moved, even if SCHOOL_ZONE was corrected" {
  with_server(() => {
    (_, tess) = set_up_maths_and_art()
    path = path_of(request_exam(tess, "art"))
    start(["SCHOOL_ZONE=Australia/Sydney"])
    wait(23h)
    expect tess.put(path, exam_form([ask("art", date: tuesday)])).contains("exam_has_begun")
  })
}

type HoursAhead = Int where -12 <= it <= 14

// These zones' names have the opposite sign.
fn restart_in_zone(hours: HoursAhead) {
  start(["SCHOOL_ZONE=Etc/GMT{if hours > 0 { "-" } else { "+" }}{hours.abs()}"])
}

// Either setting may be the mistaken one, so the day has to be safe on both clocks.
test "a day is fixed through its hours, in the zone it was entered in and in a later one" (
  entered_in: HoursAhead,
  restarted_in: HoursAhead,
) {
  set_time_limit(5m)
  with_server(() => {
    skip_to(-14h)  // 09:00 in UTC
    restart_in_zone(entered_in)
    (officer, tess) = set_up_maths_and_art()
    path = path_of(request_exam(tess, "art"))
    restart_in_zone(restarted_in)

    // This counts the hours to and from the start of Monday, in UTC.
    for hour in -15..30 {
      clocks = [hour + entered_in, hour + restarted_in]
      if clocks.all(local => local < 9) {
        expect tess.put(path, exam_form([ask("art")], minutes: 80 + hour)).status() == 200
      } else {
        expect tess.put(path, exam_form([ask("art", date: tuesday)])).contains("exam_has_begun")
        extra_time = put_pupil(officer, "cy", 50)
        expect extra_time.status() == if clocks.any(local => local < 16) { 409 } else { 200 }
      }

      wait(1h, jumps: 1)  // The server has no work of its own to do in between.
    }
  })
}
