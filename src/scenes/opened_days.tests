// What can still change once a day has opened, and an exam has begun.
import server/scenarios
import ./schools { set_up_school }
import ./steps { monday, path_of, request_exam, skip_to, timetable_of, with_server }

with scenarios

test "a past day keeps the ids of an exam and a pupil that are removed" {
  with_server(() => {
    officer = set_up_school([("maths", ["ann"])], rooms: ["hall"])
    maths = request_exam(officer, "maths")
    skip_to(13h)
    expect officer.delete(path_of(maths)).status() == 204
    expect timetable_of(officer, "ann") == ["09:00-10:00 sitting"]
    ann = officer.get("/pupils/ann/timetable")
    expect ann.text_at("entries.0.exam") == maths.text_at("id")
    expect ann.int_at("entries.0.version") == 1 and not ann.contains("title")

    expect officer.delete("/pupils/ann").status() == 204
    expect officer.get("/days/{monday}/timetable").json_at("entries.0.pupils") == `["ann"]`
  })
}
