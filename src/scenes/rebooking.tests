// Asking for a better plan.
import server/scenarios
import ./schools { set_up_school }
import ./steps { ask, exam_form, monday, path_of, rebook, request_exam, sittings_in, with_server }

with scenarios

test "a plan that only places more pupils isn't kept, but a new limit on waiting gets it" {
  with_server(() => {
    officer = set_up_school(
      [("oral", ["cy"]), ("art", ["ann", "bo"])],
      rooms: ["hall"],
      closes: "10:30",
      extra_time: [("bo", 50)],
    )
    oral = path_of(request_exam(officer, "oral", minutes: 30))
    art = request_exam(officer, "art")
    expect sittings_in(art) == ["ann {monday} 09:30-10:30 v1"]
    expect art.json_at("unplaced") == `[{"pupil":"bo","reason":"no_room"}]`

    expect officer.delete(oral).status() == 204
    expect officer.get(path_of(art)).body == art.body
    expect rebook(officer, path_of(art)).body == art.body
    expect sittings_in(officer.put(path_of(art), exam_form([ask("art")], max_wait: 30)))
      == ["ann {monday} 09:00-10:00 v1", "bo {monday} 09:00-10:30 v1"]
  })
}
