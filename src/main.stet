// An HTTP service that books one school's exams. NOTES.md lists the rules that must always hold,
// and `State.rules` in state.stet refuses any change that would break one.
//
// A route edits the school's records, and then:
// - scheduling.stet keeps what it can of the timetable, and finds who needs a sitting.
// - planner.stet chooses their times and versions.
// - draft.stet finds their rooms and waiting. Its part mending.stet does that for a day that has
//   lost a seat, a sitting or some time.
// - Before the result is saved, changes.stet has leaks.stet and audit.stet check it, which is
//   proved to keep the rules in promises.stet.
//
// When a teacher asks for a better plan, rebooking.stet tries all that on a copy, and keeps it if
// it saves a version. reports.stet and printouts.stet work out the replies from what's saved.

import cores
import settings
import system
import tzdata
import zone
import server/auth
import server/config
import server/http
import server/members
import server/rules
import server/saved_state
import ./access
import ./accounts
import ./away
import ./classes
import ./days
import ./exams
import ./limits
import ./printouts
import ./pupils
import ./rooms
import ./state { database }

fn add_routes(edit router: http.Router<Text>) {
  accounts.add_routes(edit router)
  printouts.add_routes(edit router)
  router.health("/healthz", () => true)

  // Any of these writes may rebook a whole exam season. With a time limit of their own they share
  // the core while they do, and a change may use 40 times `cpu` in all.
  router.with(http.Options { time_limit: 2m, cpu: 2s }, group => {
    rooms.add_routes(edit group)
    pupils.add_routes(edit group)
    limits.add_routes(edit group)
    away.add_routes(edit group)
    classes.add_routes(edit group)
    days.add_routes(edit group)
    exams.add_routes(edit group)
  })
}

fn sign_in(request: http.SignInRequest) -> auth.SignIn<Text> {
  members.identify_caller(request, database.members())
}

fn main() {
  system.private_file_modes()  // so that this machine's other users can't read what it saves
  host = settings.host("HOST") else "127.0.0.1"
  port = settings.port("PORT") else 8080
  school_zone = settings.parsed("SCHOOL_ZONE", tzdata.load, "a time zone such as Europe/London")
    else zone.Zone.new_utc()
  http_config = http.Config { max_body: 262_144, staff_role: access.officer_role }

  // Check the settings first, since opening the data may upgrade it, and that can't be undone.
  http_config.validate(host)
  with saved_state.Store = database.open(), settings.Given = settings.give(school_zone) {
    members.add_admin_from_env("OFFICER_NAME", "OFFICER_PASSWORD", database, access.officer_role)
    database.change(
      rules.no_caller(),
      (state, tx) => days.allow_for_zone(edit state, school_zone, tx.now),
    )
    cores.each(config.core_count(port), _ => {
      http.serve(
        host,
        port,
        http_config,
        sign_in,
        http.coded_errors,
        add_routes,
        store: database.upkeep(),
      )
    })
  }
}
