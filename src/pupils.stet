// The routes for pupils and their extra time.
import error
import json { Json }
import server/http { Request, Response, Staff }
import server/verbs { Verbs }
import ./scheduling
import ./school { Code, ExtraPercent, Name, Pupil }
import ./state { database, State }

pub fn add_routes(edit router: http.Router<Text>) {
  router.read("GET /pupils", list)
  router.write("PUT /pupils/:id", save)
  router.write("DELETE /pupils/:id", remove)
}

// The percentage has no default, or correcting a name could take a pupil's extra time away.
data PupilForm is Json { name: Name, extra_time_percent: ExtraPercent }
data PupilView is Json { id: Text, name: Text, extra_time_percent: Int }
data PupilList is Json { pupils: List<PupilView> }

fn view(id: Str, pupil: Pupil) -> PupilView {
  PupilView { id, name: pupil.name, extra_time_percent: pupil.extra_time_percent }
}

fn list(_: Staff<Text>, request: Request) -> PupilList {
  database.read(request, state => {
    PupilList { pupils: state.pupils.all().map(row => view(row.key(), row.value())) }
  })
}

fn save(officer: Staff<Text>, request: Request, id: Code, form: PupilForm) -> Response {
  database.write(request, officer, (state, tx) => {
    limits = state.pupils.get(id)?.limits
    pupil = Pupil { name: form.name, extra_time_percent: form.extra_time_percent, limits }
    state.pupils.put(id, pupil)
    scheduling.update(edit state, tx.now)
    http.json_of(200, view(id, pupil))
  })
}

fn remove(officer: Staff<Text>, request: Request, id: Code) -> Response {
  database.write(request, officer, (state, tx) => {
    if not state.pupils.has(id) { fail error.not_found() }
    erase(edit state, id)
    scheduling.update(edit state, tx.now)
    http.empty(204)
  })
}

// Removes a pupil from the school, and from their classes, along with their time away.
pub fn erase(edit state: State, id: Str) {
  state.pupils.remove(id)
  for key in state.away.all_with_key(it => it.pupil, id).keys() { state.away.remove(key) }
  for class_id in state.classes_where(class => class.pupils.has(id)) {
    _ = state.classes.update(class_id, class => class.pupils.retain(pupil => pupil != id))
  }
}
