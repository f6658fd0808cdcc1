// A scene runs the real server on a simulated network, disk and clock. The scenes are in scenes/,
// with a file for each topic. Beside them, schools.tests sets up a school, and steps.tests has the
// calendar and the requests. The random seasons, which need no server, are in seasons/.
import server/scenarios

pub fn run_scene(scene: fn()) {
  scenarios.run(
    main,
    settings: [
      "OFFICER_NAME=officer",
      "OFFICER_PASSWORD=officer password",
      "SCHOOL_ZONE=Europe/London",
    ],
    scene,
  )
}
