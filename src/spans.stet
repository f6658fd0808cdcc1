// Times within one day, in whole minutes on the school's clock.
import time

// Minutes since midnight.
pub type Minute = Int where 0 <= it < 1_440

// It includes `start` and not `end`, so one span can begin as another ends.
pub data Span { start: Minute, end: Minute } where start < end

// Returns none if the span would be empty, or wouldn't fit in a day.
pub fn Span.between(start: Int, end: Int) -> Span? {
  if 0 <= start < end < 1_440 { Span { start, end } } else { none }
}

pub fn Span.minutes(self) -> Int { @end - @start }

pub fn Span.has(self, minute: Int) -> Bool { @start <= minute < @end }

// Returns the part that both spans cover.
pub fn Span.intersection(self, other: Span) -> Span? {
  Span.between(max(@start, other.start), min(@end, other.end))
}

pub fn Span.overlaps(self, other: Span) -> Bool { @start < other.end and other.start < @end }

pub fn Span.contains(self, other: Span) -> Bool { @start <= other.start and other.end <= @end }

// Returns the parts of this span that `other` doesn't cover.
pub fn Span.without(self, other: Span) -> List<Span> {
  parts = [Span.between(@start, min(@end, other.start)), Span.between(max(@start, other.end), @end)]
  parts.filter_map(part => part)
}

// Returns the times from `first` through `last` that the service picks from when it has the choice,
// which are those such as 09:00 and 09:05.
pub fn round_times(first: Int, last: Int) -> List<Int> {
  var times = List<Int>()
  for minute in first.round_up(5)..=last by 5 { times.push(minute) }
  times
}

// A minute as the API reads and writes it, such as "09:30".
pub data ClockTime { minute: Minute }

pub fn ClockTime.new(minute: Minute) -> ClockTime { ClockTime { minute } }

pub ClockTime is Shown {
  fn text(self) -> Text { "{(@minute / 60).zero_pad(2)}:{(@minute % 60).zero_pad(2)}" }
}

pub ClockTime is FromText {
  misfit = "must be a time such as 09:30"

  fn read(text: Str) -> ClockTime? {
    parsed = try time.TimeOfDay.parse(text)
    if parsed.second != 0 or parsed.ms != 0 { return none }
    ClockTime(parsed.hour * 60 + parsed.minute)
  }
}

test "every clock time reads back" {
  for minute in 0..1_440 {
    expect ClockTime.read("{ClockTime(minute)}") == ClockTime(minute)
  }
}

expect "{ClockTime(545)}" == "09:05"
expect ClockTime.read("09:05:30") is none and ClockTime.read("24:00") is none
