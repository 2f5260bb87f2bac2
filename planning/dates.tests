import json
import time { Offset, Timestamp }

import ./samples { day, written }

test "a date has no time exactly when it's midnight in its own zone" (offset: Offset) {
  since_midnight = each(0s, 1us, 1s, 10m, 5h, 10h, 24h - 1us)
  moment = day(1).round_down(24h) - 1m * offset + since_midnight
  date = written(Timestamp.of(moment).format_with_offset(offset))
  expect date.moment == moment and date.has_time == (since_midnight != 0s)
  expect json.decode<SlipDate>(json.encode(date)) == date
}

test "midnight may be written in any of the ways that a time may" {
  zone = each("Z", "z", "-00:00", "+05:45", "-0930", "+14")
  start = "2027-01-04{each("T", "t", " ")}00:00:00"
  expect not written(start + each("", ".000") + zone).has_time
  expect written(start + ".000000001" + zone).has_time
}

test "a date needs its zone, and has to exist" {
  text = each("", "2027-01-04", "2027-01-04T00:00:00", "2027-02-30T00:00:00Z")
  expect SlipDate.read(text) is none
}

test "a date that's past the year 9999 in UTC is still read, to be reported as in the future" {
  expect "{written("9999-12-31T23:00:00-05:00").moment}" == "+010000-01-01T04:00:00.000Z"
}
