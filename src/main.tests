// These tests run the real server on a simulated network, disk and clock. Each scene begins on
// Monday 2027-03-01, just after 09:00 UTC.
import json
import server/access_test { Customer }
import server/request_search
import server/scenarios { TestClient, anonymous, as_user, kill, start }

fn with_server(scene: fn()) {
  scenarios.run(
    main,
    settings: ["OFFICER_NAME=officer", "OFFICER_PASSWORD=officer password"],
    scene,
  )
}

fn log_in(name: Str) -> TestClient {
  as_user(name)
    .with_login(anonymous().post("/login", "name={name}&password={name}+password", :form))
}

test "a room is checked, saved and survives a crash" with scenarios {
  with_server(() => {
    officer = log_in("officer")
    expect anonymous().put("/rooms/hall", `{"seats":30}`).status() == 401
    expect officer.put("/rooms/hall", `{"seats":0}`).status() == 400
    expect officer.put("/rooms/hall", `{"seats":30}`).status() == 200

    kill()
    start([])
    expect officer.get("/rooms").json_at("rooms") == `[{"id":"hall","seats":30}]`
  })
}

// Returns the teacher's id.
fn add_teacher(officer: TestClient, name: Str) -> Text {
  form = json.object().put("name", name).put("password", "{name} password").finish()
  officer.post("/teachers", form).text_at("id")
}

test "a teacher is added, changes their password and is removed" with scenarios {
  with_server(() => {
    officer = log_in("officer")
    id = add_teacher(officer, "tess")
    expect officer.get("/teachers").text_at("teachers.0.name") == "tess"
    expect log_in("tess").put("/rooms/hall", `{"seats":30}`).status() == 403

    form = `{"old_password":"tess password","new_password":"known only to tess"}`
    tess = as_user("tess").with_login(log_in("tess").put("/password", form))
    expect anonymous().post("/login", "name=tess&password=tess+password", :form).status() == 401
    expect tess.get("/rooms").status() == 200

    expect officer.delete("/teachers/{id}").status() == 204
    expect tess.get("/rooms").status() == 401
  })
}

// Here a customer is one teacher.
fn set_up_customer(name: Str) -> Customer {
  officer = log_in("officer")
  _ = add_teacher(officer, name)
  (teacher, spare) = (log_in(name), log_in(name))
  _ = officer.put("/rooms/hall", `{"seats":2}`)
  Customer {
    people: [teacher],
    staff: [officer],
    staff_only: ["/teachers/*", "PUT DELETE /rooms/*"],
    leavers: [(spare, spare.new_request("POST", "/logout", ""))],
  }
}

test "each route keeps teachers to their own classes" with scenarios {
  set_time_limit(5m)
  access_test.run(with_server, set_up_customer)
}

// This fails if a generated request breaks a rule in state.stet, causes a panic or gets a 500.
test "no sequence of requests breaks a rule" (seed: request_search.Seed) with scenarios {
  request_search.run(with_server, seed, set_up_customer)
}
