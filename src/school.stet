// What the exams officer and the teachers enter.

// The school's own code for a pupil, a class or a room, which is also safe in a path.
pub type Code = Text where is_code(it), "must be 1 to 40 letters, digits, hyphens or underscores"

fn is_code(text: Str) -> Bool {
  1 <= text.size <= 40 and text.bytes.all(c => c.is_letter() or c.is_digit() or c is '-' | '_')
}

pub type Seats = Int where 1 <= it <= 2_000

pub data Room { seats: Seats }

pub type Name = Text
  where not it.is_blank() and it.size <= 200, "must be 1 to 200 bytes, and not blank"

pub type ExtraPercent = Int where 0 <= it <= 1_000

pub data Pupil { name: Name, extra_time_percent: ExtraPercent }

// Both lists hold ids.
pub data Class { teachers: List<Text>, pupils: List<Text> }
