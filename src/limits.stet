// The routes for the school's limits on rest and daily writing, and for a pupil's own.
import error
import json { Json }
import server/http { Request, Response, SignedIn, Staff }
import server/verbs { Verbs }
import ./access
import ./printouts
import ./scheduling
import ./school { Code, DailyMinutes, Limits, RestMinutes }
import ./state { database, State }

pub fn add_routes(edit router: http.Router<Text>) {
  router.read("GET /limits", show)
  router.write("PUT /limits", save)
  router.read("GET /pupils/:id/limits", show_for_pupil)
  router.write("PUT /pupils/:id/limits", save_for_pupil)
  router.write("DELETE /pupils/:id/limits", remove_for_pupil)
}

data LimitsForm is Json { rest_minutes: RestMinutes, daily_minutes: DailyMinutes }
data LimitsView is Json { rest_minutes: Int, daily_minutes: Int }
data LimitsChange is Json { rest_minutes: Int, daily_minutes: Int, changed_pupils: List<Text> }

fn LimitsForm.limits(self) -> Limits {
  Limits { rest_minutes: @rest_minutes, daily_minutes: @daily_minutes }
}

fn view(limits: Limits) -> LimitsView {
  LimitsView { rest_minutes: limits.rest_minutes, daily_minutes: limits.daily_minutes }
}

fn show(_: SignedIn<Text>, request: Request) -> LimitsView {
  database.read(request, state => view(state.limits))
}

fn save(officer: Staff<Text>, request: Request, form: LimitsForm) -> Response {
  limits = form.limits()
  database.write(request, officer, (state, tx) => {
    state.limits = limits
    http.json_of(200, update_timetables(edit state, limits, tx.now))
  })
}

fn show_for_pupil(caller: SignedIn<Text>, request: Request, id: Code) -> LimitsView {
  database.read(request, state => view(state.limits_of(access.pupil_to_see(state, caller, id))))
}

fn save_for_pupil(officer: Staff<Text>, request: Request, id: Code, form: LimitsForm) -> Response {
  set_for_pupil(officer, request, id, form.limits())
}

fn remove_for_pupil(officer: Staff<Text>, request: Request, id: Code) -> Response {
  set_for_pupil(officer, request, id, none)
}

fn set_for_pupil(officer: Staff<Text>, request: Request, id: Code, own: Limits?) -> Response {
  database.write(request, officer, (state, tx) => {
    var pupil = error.found(state.pupils.get(id))
    pupil.limits = own
    state.pupils.put(id, pupil)
    in_force = state.limits_of(pupil)
    http.json_of(200, update_timetables(edit state, in_force, tx.now))
  })
}

fn update_timetables(edit state: State, in_force: Limits, now: Moment) -> LimitsChange {
  before = copy state
  scheduling.update(edit state, now)
  LimitsChange {
    rest_minutes: in_force.rest_minutes,
    daily_minutes: in_force.daily_minutes,
    changed_pupils: printouts.changed_pupils(before, state),
  }
}
