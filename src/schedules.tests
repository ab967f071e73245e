import ./fixtures { every_100 }

test "a date is the last multiple of the period" {
  expect every_100.date_at(each(0, 99)) == 0
  expect every_100.date_at(each(100, 199)) == 100
}

test "a release is expired from one lifetime after its date" {
  expect every_100.expiry(100) == 350
  expect not every_100.has_expired(100, 349) and every_100.has_expired(100, 350)
}

test "without expiry, there's one date, and it lasts" {
  now = each(0, 1, 1 << 56)
  expect Schedule.forever.date_at(now) == 0 and not Schedule.forever.has_expired(0, now)
}
