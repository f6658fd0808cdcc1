// Entering rooms, teachers, classes and days.
import server/scenarios { anonymous, as_user, kill, start, wait }
import ./steps { add_teacher, log_in, monday, put_class, put_day, put_pupil, put_room, with_server }

with scenarios

test "a room is checked, saved and survives a crash" {
  with_server(() => {
    officer = log_in("officer")
    expect put_room(anonymous(), "hall", 30).status() == 401
    expect put_room(officer, "hall", 0).status() == 400
    expect put_room(officer, "hall", 30).status() == 200

    kill()
    start([])
    expect officer.get("/rooms").json_at("rooms") == `[{"id":"hall","seats":30}]`
  })
}

test "a teacher is added, changes their password and is removed" {
  with_server(() => {
    officer = log_in("officer")
    id = add_teacher(officer, "tess")
    expect officer.get("/teachers").text_at("teachers.0.name") == "tess"
    expect put_room(log_in("tess"), "hall", 30).status() == 403

    form = `{"old_password":"tess password","new_password":"known only to tess"}`
    tess = as_user("tess").with_login(log_in("tess").put("/password", form))
    expect anonymous().post("/login", "name=tess&password=tess+password", :form).status() == 401
    expect tess.get("/rooms").status() == 200

    expect officer.delete("/teachers/{id}").status() == 204
    expect tess.get("/rooms").status() == 401
  })
}

test "a class lists known pupils and teachers once each, until they leave" {
  with_server(() => {
    officer = log_in("officer")
    tess = add_teacher(officer, "tess")
    for id in ["ann", "bo"] { expect put_pupil(officer, id).status() == 200 }
    expect put_pupil(officer, "cy", -25).status() == 400
    expect put_class(officer, "maths", [tess], ["ann", "cy"]).text_at("field") == "pupils[1]"
    expect put_class(officer, "maths", ["nobody"], []).text_at("field") == "teachers[0]"
    expect put_class(officer, "maths", [tess], ["ann", "bo", "ann"]).int_at("pupils.size") == 2
    expect put_class(officer, "art", [], ["ann"]).status() == 200
    expect log_in("tess").get("/classes").json_at("classes") == `["maths"]`

    expect officer.delete("/pupils/ann").status() == 204
    expect officer.delete("/teachers/{tess}").status() == 204
    expect officer.get("/classes/maths").body == `{"id":"maths","teachers":[],"pupils":["bo"]}`
  })
}

test "a day's hours can be set until it opens on the school's clock" {
  with_server(() => {
    officer = log_in("officer")
    expect put_day(officer, "2035-06-03").text_at("error") == "day_has_opened"
    expect put_day(officer, monday, "16:00", "09:00").text_at("field") == "closes"
    expect put_day(officer, "2036-03-30", "00:30", "03:00").contains("clocks change")
    expect put_day(officer, monday, "09:30").status() == 200
    expect officer.get("/days").json_at("days")
      == `[{"date":"2035-06-04","opens":"09:30","closes":"16:00"}]`

    wait(25h)  // It's 09:00 in UTC, but summer time makes that 10:00 in London.
    expect put_day(officer, monday, "13:00").text_at("error") == "day_has_opened"
  })
}
