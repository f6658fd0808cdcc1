// Logging in, and the teachers' accounts. Nobody signs up by themselves: the exams officer comes
// from the server's settings, and adds the teachers.
import json { Json }
import server/account
import server/http { Anyone, Created, NoLimit, Reply, Request, Response, SignedIn, Staff }
import server/members
import server/verbs { Verbs }
import ./access
import ./state { database }

pub fn add_routes(edit router: http.Router<Text>) {
  router.write("POST /logout", log_out)
  router.read("GET /teachers", list_teachers)
  router.write("DELETE /teachers/:id", remove_teacher)

  // These hash a password, so they get a longer time limit.
  router.with(members.slow, group => {
    group.write("POST /login", log_in)
    group.write("PUT /password", change_password)
    group.write("POST /teachers", add_teacher)
  })
}

// server/members limits attempts itself.
fn log_in(_: Anyone<NoLimit>, request: Request) -> Response {
  members.log_in_by_name(request, database)
}

fn log_out(caller: SignedIn<Text>, request: Request) -> Response {
  members.log_out(request, caller, database)
}

data PasswordForm is Json { old_password: account.Password, new_password: account.Password }

fn change_password(caller: SignedIn<Text>, request: Request, form: PasswordForm) -> Response {
  members.new_password(
    request,
    caller,
    form.old_password,
    form.new_password,
    database,
    (_, member) => member.to_response(),
  )
}

data TeacherForm is Json { name: Text, password: Text }
data TeacherView is Json { id: Text, name: Text }
data TeacherList is Json { teachers: List<TeacherView> }

fn list_teachers(_: Staff<Text>) -> TeacherList {
  teachers = database.members().list().items.filter(member => not access.is_officer(member.role))
  TeacherList { teachers: teachers.map(member => TeacherView { id: member.id, name: member.name }) }
}

fn add_teacher(officer: Staff<Text>, request: Request, form: TeacherForm) -> Response {
  hash = members.hash_password(form.password, database)
  database.write(request, officer, (_, tx) => {
    teacher = members.add_account(edit tx, form.name, hash, database)
    Created(TeacherView { id: teacher.id, name: teacher.name }).respond()
  })
}

fn remove_teacher(officer: Staff<Text>, request: Request, id: Str) -> Response {
  database.write(request, officer, (state, tx) => {
    members.remove_account(edit tx, id, members.as_staff(officer), database)
    for class_id in state.classes_where(class => class.teachers.has(id)) {
      _ = state.classes.update(class_id, class => class.teachers.retain(teacher => teacher != id))
    }

    http.empty(204)
  })
}
