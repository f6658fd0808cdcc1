// The routes for classes, which say who is enrolled and who teaches them.
import error
import json { Json }
import server/http { Request, Response, SignedIn, Staff }
import server/verbs { Verbs }
import ./access
import ./scheduling
import ./school { Class, Code }
import ./state { database }

pub fn add_routes(edit router: http.Router<Text>) {
  router.read("GET /classes", list)
  router.read("GET /classes/:id", show)
  router.write("PUT /classes/:id", save)
  router.write("DELETE /classes/:id", remove)
}

type Teachers = List<Text> where it.size <= 50
data ClassForm is Json { teachers: Teachers, pupils: List<Code> }
data ClassView is Json { id: Text, teachers: List<Text>, pupils: List<Text> }
data ClassList is Json { classes: List<Text> }

fn view(id: Str, class: Class) -> ClassView {
  ClassView { id, teachers: class.teachers, pupils: class.pupils }
}

fn list(caller: SignedIn<Text>, request: Request) -> ClassList {
  database.read(request, state => {
    ClassList {
      classes: state.classes.all().keys().filter(id => access.may_use_class(state, caller, id)),
    }
  })
}

fn show(caller: SignedIn<Text>, request: Request, id: Code) -> ClassView {
  database.read(request, state => {
    if not access.may_use_class(state, caller, id) { fail error.not_found() }
    view(id, error.found(state.classes.get(id)))
  })
}

fn save(officer: Staff<Text>, request: Request, id: Code, form: ClassForm) -> Response {
  database.write(request, officer, (state, tx) => {
    for at, teacher in form.teachers {
      _ = error.check_field("teachers[{at}]", tx.members.get(teacher), "isn't a teacher's id")
    }

    var pupils = Set<Text>()
    for at, pupil in form.pupils {
      _ = error.check_field("pupils[{at}]", state.pupils.get(pupil), "isn't a pupil's id")
      pupils.add(pupil)
    }

    class = Class { teachers: Set.of(form.teachers).keys(), pupils: pupils.keys() }
    before = copy state
    state.classes.put(id, class)
    scheduling.update(edit state, tx.now, before: before)
    http.json_of(200, view(id, class))
  })
}

fn remove(officer: Staff<Text>, request: Request, id: Code) -> Response {
  database.write(request, officer, (state, tx) => {
    if not state.classes.has(id) { fail error.not_found() }
    before = copy state
    state.classes.remove(id)
    scheduling.update(edit state, tx.now, before: before)
    http.empty(204)
  })
}
