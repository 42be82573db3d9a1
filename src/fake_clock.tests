// For tests that give themselves a FakeClock, which unlike simulated time can also go back.
import clock { FakeClock }
import time { Date }

with Clock = FakeClock.new()

// Sets it to noon on a date such as "2027-01-07".
pub fn set_clock(date: Str) {
  noon = (Date.parse(date) else panic("no such day")).start_of_day() + 12h
  jump = noon - Clock.now()
  Clock.ms += jump.ms()
}
