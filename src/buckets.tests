import tzdata

fn date(text: Str) -> Date { Date.parse(text) else panic("not a date") }

fn bucket(period: Period, moment: Str, zone_name: Str) -> Text {
  local = tzdata.load(zone_name) else panic("not a zone")
  "{period.bucket_at(time.parse(moment) else panic("not a time"), local)}"
}

test "a week runs from Monday to Sunday, even across a new year" {
  expect bucket(:weekly, "2027-01-03T23:59:59.999999Z", "UTC") == "2026-12-28"
  expect bucket(:weekly, "2027-01-04T00:00:00Z", "UTC") == "2027-01-04"
  expect bucket(:weekly, "1970-01-01T00:00:00Z", "America/New_York") == "1969-12-29"
}

test "a bucket begins at the machine's midnight" {
  // 1 February 2027 is a Monday, so all three kinds begin together.
  period = each(Period.all)
  (zone_name, just_before, midnight) = each(
    ("Asia/Kathmandu", "2027-01-31T18:14:59Z", "2027-01-31T18:15:00Z"),
    ("Pacific/Kiritimati", "2027-01-31T09:59:59Z", "2027-01-31T10:00:00Z"),
    ("America/Los_Angeles", "2027-02-01T07:59:59Z", "2027-02-01T08:00:00Z"),
  )

  expect bucket(period, just_before, zone_name) < "2027-02-01"
  expect bucket(period, midnight, zone_name) == "2027-02-01"
}

test "a day has 23 or 25 hours when the clocks change" {
  expect bucket(:daily, "2026-03-28T23:00:00Z", "Europe/Berlin") == "2026-03-29"
  expect bucket(:daily, "2026-03-29T22:00:00Z", "Europe/Berlin") == "2026-03-30"
  expect bucket(:daily, "2026-10-24T22:00:00Z", "Europe/Berlin") == "2026-10-25"
  expect bucket(:daily, "2026-10-25T22:59:59Z", "Europe/Berlin") == "2026-10-25"
}

expect bucket(:monthly, "2024-02-29T12:00:00Z", "UTC") == "2024-02-01"

test "days without a snapshot don't count" {
  days = ["2027-03-09", "2027-03-09", "2026-01-01", "2025-01-01"].map(text => date(text))
  expect choose(days, 2) == [true, false, true, false]
  expect choose(days, 0) == [false, false, false, false]
}

test "a day that the clocks go back into is still one bucket" {
  // Newfoundland's clocks went from 00:01 back to 23:01.
  days = ["2009-11-01T02:45:00Z", "2009-11-01T02:30:30Z", "2009-11-01T02:00:00Z"].map(
    moment => date(bucket(:daily, moment, "America/St_Johns"))
  )

  expect days == [date("2009-10-31"), date("2009-11-01"), date("2009-10-31")]
  expect choose(days, 3) == [true, true, false]
}
