import ./samples { day_of, sits, waits }

// Returns whether it's safe to add this pupil to a day on which another sits maths at nine, and
// goes free at ten.
fn is_safe(take bookings: List<Booking>) -> Bool {
  is_leak_free(day_of([[sits("09:00-10:00", "hall", "maths")], bookings]))
}

test "a sitting that starts before the others leave is safe" {
  expect is_safe([sits("09:00-10:15", "hall", "maths")])
  expect is_safe([sits("09:59-10:59", "lab", "maths")])
  expect not is_safe([sits("10:00-11:00", "lab", "maths")])
}

test "a later sitting needs unbroken supervision from before the others leave" {
  late = sits("11:00-12:00", "lab", "maths")
  expect not is_safe([late])
  expect is_safe([waits("09:55-11:00", "lab"), late])
  expect is_safe([sits("09:00-10:30", "lab", "art"), waits("10:30-11:00", "lab"), late])
  expect not is_safe([waits("10:01-11:00", "lab"), late])
  expect not is_safe([waits("09:55-10:59", "lab"), late])
  expect not is_safe([sits("09:00-10:30", "lab", "art"), waits("10:31-11:00", "lab"), late])
}

test "another version or another exam needs no supervision" {
  expect is_safe([sits("14:00-15:00", "hall", "maths", 2)])
  expect is_safe([sits("14:00-15:00", "hall", "art")])
}

test "the first pupil to leave is the one who counts" {
  expect not is_leak_free(day_of([
    [sits("09:00-10:15", "hall", "maths")],
    [sits("10:10-11:10", "lab", "maths")],
    [sits("09:00-10:00", "hall", "maths")],
  ]))
}
