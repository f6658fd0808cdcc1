// Who may do what. A route that takes `Staff` is for the exams officer alone.

pub const officer_role = 1

pub fn is_officer(role: Int) -> Bool { role >= officer_role }
