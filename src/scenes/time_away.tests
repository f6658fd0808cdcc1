// The time that a pupil spends out of school.
import server/scenarios
import ./schools { set_up_school }
import ./steps { ask, exam_form, path_of, put_away, request_exam, timetable_of, with_server }

with scenarios

const changed_ann = `{"changed_pupils":["ann"]}`

test "time away costs a sitting that it doesn't overlap, if another version has no room" {
  with_server(() => {
    officer = set_up_school(
      [("early", ["ann", "bo"]), ("late", ["cy", "di", "ed"]), ("art", ["fay"])],
      closes: "12:00",
    )
    maths = path_of(officer.post("/exams", exam_form([ask("early"), ask("late", "11:00")])))
    _ = request_exam(officer, "art")

    expect put_away(officer, "10:30-12:00").body == changed_ann
    expect officer.get(maths).json_at("unplaced") == `[{"pupil":"ann","reason":"no_room"}]`
    expect timetable_of(officer, "bo") == ["09:00-10:00 sitting", "10:00-11:05 supervised_wait"]
  })
}
