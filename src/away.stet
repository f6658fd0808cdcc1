// The routes for the time that a pupil spends out of school on an exam day.
import error
import json { Json }
import time { Date }
import server/http { Request, Response, Staff }
import server/verbs { Verbs }
import ./printouts
import ./scheduling
import ./school { Code }
import ./spans { ClockTime, Span }
import ./state { database, State }

pub fn add_routes(edit router: http.Router<Text>) {
  router.write("PUT /pupils/:id/away/:date", save)
  router.write("DELETE /pupils/:id/away/:date", remove)
}

data AwayForm is Json { start: ClockTime, end: ClockTime }
data AwayChange is Json { changed_pupils: List<Text> }

fn save(officer: Staff<Text>, request: Request, id: Code, date: Date, form: AwayForm) -> Response {
  span = error.check_field(
    "end",
    Span.between(form.start.minute, form.end.minute),
    "must be later than start",
  )
  database.write(request, officer, (state, tx) => {
    http.json_of(200, AwayChange { changed_pupils: set(edit state, id, date, span, tx.now) })
  })
}

fn remove(officer: Staff<Text>, request: Request, id: Code, date: Date) -> Response {
  database.write(request, officer, (state, tx) => {
    http.json_of(200, AwayChange { changed_pupils: set(edit state, id, date, none, tx.now) })
  })
}

// Replaces or removes a pupil's time away on one day, and returns whose timetables that changed.
pub fn set(edit state: State, pupil: Str, date: Date, away: Span?, now: Moment) -> List<Text> {
  if not (state.pupils.has(pupil) and state.days.has(date)) { fail error.not_found() }
  if state.has_opened(date, now) {
    fail error.conflict(
      "Time away can only be changed before its day opens.",
      code: "day_has_opened",
    )
  }

  before = copy state
  match away {
    some(span) => state.away.put((date, pupil), span)
    none => state.away.remove((date, pupil))
  }

  scheduling.update(edit state, now)
  printouts.changed_pupils(before, state)
}
