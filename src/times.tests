import ./samples { hours }

fn span(start: Str, end: Str) -> Span {
  json.decode<Span>("\{\"start\":\"{start}\",\"end\":\"{end}\"}")
}

test "a span shows its second date only if it differs" {
  expect "{span("2027-01-11 09:05", "2027-01-11 10:00")}" == "2027-01-11 09:05-10:00"
  expect "{span("1969-12-31 23:59", "9999-12-31 00:00")}" == "1969-12-31 23:59 to 9999-12-31 00:00"
}

test "a span needs two real times in order" {
  end = each(
    "2027-01-11 09:00",
    "2027-01-11 08:59",
    "2027-02-30 10:00",
    "2027-01-11 24:00",
    "2027-01-11 10:00:30",
    "2027-01-12",
    "",
  )
  expect span("2027-01-11 09:00", end) fails json.Error { .. }
}

test "back-to-back spans don't overlap" {
  expect not hours(9, 10).overlaps(hours(10, 11)) and not hours(10, 11).overlaps(hours(9, 10))
  expect hours(9, 12).overlaps(hours(10, 11)) and hours(10, 11).overlaps(hours(9, 12))
}
