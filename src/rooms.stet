// The routes for the rooms in which pupils sit exams and wait.
import error
import json { Json }
import server/http { Request, Response, SignedIn, Staff }
import server/verbs { Verbs }
import ./scheduling
import ./school { Code, Room, Seats }
import ./state { database }

pub fn add_routes(edit router: http.Router<Text>) {
  router.read("GET /rooms", list)
  router.write("PUT /rooms/:id", save)
  router.write("DELETE /rooms/:id", remove)
}

data RoomForm is Json { seats: Seats }
data RoomView is Json { id: Text, seats: Int }
data RoomList is Json { rooms: List<RoomView> }

fn list(_: SignedIn<Text>, request: Request) -> RoomList {
  database.read(request, state => {
    RoomList {
      rooms: state.rooms.all().map(row => RoomView { id: row.key(), seats: row.value().seats }),
    }
  })
}

fn save(officer: Staff<Text>, request: Request, id: Code, form: RoomForm) -> Response {
  database.write(request, officer, (state, tx) => {
    state.rooms.put(id, Room { seats: form.seats })
    scheduling.update(edit state, tx.now)
    http.json_of(200, RoomView { id, seats: form.seats })
  })
}

fn remove(officer: Staff<Text>, request: Request, id: Code) -> Response {
  database.write(request, officer, (state, tx) => {
    if not state.rooms.has(id) { fail error.not_found() }
    state.rooms.remove(id)
    scheduling.update(edit state, tx.now)
    http.empty(204)
  })
}
