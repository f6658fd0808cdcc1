import ./samples { minute, sits, span, waits }

// The pupil sits maths at noon, waits until three, and then leaves for half an hour.
fn for_half_an_hour(start: Str) -> Availability {
  bookings = [sits("12:00-13:00", "hall", "maths"), waits("13:00-15:00", "lab")]
  diary = Diary { hours: span("09:00-16:00"), bookings, away: span("15:00-15:30") }
  diary.availability(Limits { rest_minutes: 20, daily_minutes: 120 }, minute(start), 30)
}

test for_half_an_hour {
  "08:59" => :busy
  "09:00" => :has_time
  "11:30" => :needs_rest
  "11:31" => :busy
  "13:20" => :has_time
  "14:31" => :busy
  "15:30" => :has_time
  "15:31" => :busy
  "23:45" => :busy
}
