// Who may do what. A route that takes `Staff` is for the exams officer alone.
import server/http { SignedIn }
import ./state { State }

pub const officer_role = 1

pub fn is_officer(role: Int) -> Bool { role >= officer_role }

// Whoever may use a class can see it, and can request exams for it.
pub fn may_use_class(state: State, caller: SignedIn<Text>, class_id: Str) -> Bool {
  is_officer(caller.role)
    or state.classes.read(class_id, class => class.teachers.has(caller.id)) == true
}
