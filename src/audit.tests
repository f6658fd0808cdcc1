import ./samples { day_of, sits, waits }

test "a pupil's bookings may touch, but not overlap" {
  maths = sits("09:00-10:00", "hall", "maths")
  expect has_no_double_booking(day_of([[maths, waits("10:00-10:30", "lab")]]))
  expect not has_no_double_booking(day_of([[maths, waits("09:59-10:30", "lab")]]))
}

// Returns whether this booking fits beside another pupil's sitting of maths in the hall at nine.
fn fits(seats: Seats, take booking: Booking) -> Bool {
  fits_rooms(
    day_of([[sits("09:00-10:00", "hall", "maths")], [booking]]),
    Map.of_pairs([("hall", seats)]),
  )
}

test "a room has to exist and have a seat for everyone" {
  expect fits(2, sits("09:00-10:15", "hall", "maths"))
  expect fits(1, sits("10:00-11:00", "hall", "art"))
  expect not fits(1, sits("09:00-10:15", "hall", "maths"))
  expect not fits(2, sits("09:00-10:00", "lab", "maths"))
}

test "a room holds one sitting at a time" {
  expect not fits(2, sits("09:00-10:00", "hall", "art"))
  expect not fits(2, sits("09:00-10:00", "hall", "maths", 2))
  expect not fits(2, sits("09:30-10:30", "hall", "maths"))
  expect not fits(2, waits("09:59-10:30", "hall"))
}

test "pupils who have seen a paper are kept from those who have yet to sit it" {
  early: List<Booking> = [sits("09:00-10:00", "hall", "maths"), waits("10:00-10:30", "lab")]
  late = sits("11:00-12:00", "hall", "maths")
  expect keeps_pupils_apart(day_of([early, [waits("10:25-11:00", "gym"), late]]))
  expect keeps_pupils_apart(day_of([early, early, [waits("10:00-11:00", "lab")]]))
  expect not keeps_pupils_apart(day_of([early, [waits("10:25-11:00", "lab"), late]]))
  expect not keeps_pupils_apart(day_of([early, [waits("10:00-11:00", "hall"), late]]))
}
