// These tests run the real server on a simulated network, disk and clock. Each scene begins on
// Monday 2027-03-01, just after 09:00 UTC.
import server/access_test { Customer }
import server/request_search
import server/scenarios { TestClient, anonymous, as_user, kill, start }

fn with_server(scene: fn()) {
  scenarios.run(
    main,
    settings: ["OFFICER_NAME=officer", "OFFICER_PASSWORD=officer password"],
    scene,
  )
}

fn log_in(name: Str) -> TestClient {
  as_user(name)
    .with_login(anonymous().post("/login", "name={name}&password={name}+password", :form))
}

test "a room is checked, saved and survives a crash" with scenarios {
  with_server(() => {
    officer = log_in("officer")
    expect anonymous().put("/rooms/hall", `{"seats":30}`).status() == 401
    expect officer.put("/rooms/hall", `{"seats":0}`).status() == 400
    expect officer.put("/rooms/hall", `{"seats":30}`).status() == 200

    kill()
    start([])
    expect officer.get("/rooms").json_at("rooms") == `[{"id":"hall","seats":30}]`
  })
}

fn set_up_customer(name: Str) -> Customer {
  officer = log_in("officer")
  _ = officer.put("/rooms/{name}", `{"seats":2}`)
  Customer { people: [officer] }
}

// This fails if a generated request breaks a rule in state.stet, causes a panic or gets a 500.
test "no sequence of requests breaks a rule" (seed: request_search.Seed) with scenarios {
  request_search.run(with_server, seed, set_up_customer)
}
