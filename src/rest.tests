import ./samples { minute, sits, waits }

const limits = Limits { rest_minutes: 20, daily_minutes: 120 }

fn beside_noon_sitting(start: Str, minutes: Int) -> Limit? {
  booked = [sits("12:00-13:00", "hall", "maths"), waits("13:00-15:00", "lab")]
  broken_limit(limits, booked, minute(start), minutes)
}

test "a sitting needs rest on both sides, which may be spent waiting" {
  expect beside_noon_sitting(each("10:40", "13:20"), 60) is none
  expect beside_noon_sitting(each("10:41", "13:19"), 60) == :rest
}

test "the daily limit is named whenever it's broken" {
  expect beside_noon_sitting(each("09:00", "13:00", "23:30"), 61) == :daily
}

test "a day's only sitting may be over the daily limit" {
  expect broken_limit(limits, [waits("09:00-10:00", "lab")], minute("10:00"), 300) is none
}
