// The times that every test counts by.
import time

// Hours since 10:00 on a scene's first day, which begins just after 09:00.
pub fn hour(n: Int) -> Moment {
  (time.parse("2027-03-01T10:00:00Z") else panic("it's a time")) + 1h * n
}

// The hour at which most tests reuse a number.
pub const day_50 = 24 * 50

// A request takes a moment, so the server's times are a little after the test's.
pub fn is_about(at: Moment, n: Int) -> Bool { hour(n) <= at < hour(n) + 1s }
