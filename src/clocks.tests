import ./hours { hour }

const slow = Period { from: hour(10), until: hour(18), ahead_by: -3h }
const fast = Period { from: hour(10), until: hour(18), ahead_by: 3h }

test "a reading is corrected inside a period, and believed outside it" {
  expect possible_times(hour(11), hour(50), [slow]) == [hour(14)]
  expect possible_times(hour(14), hour(50), [fast]) == [hour(11)]
  expect possible_times(hour(30), hour(50), [each(slow, fast)]) == [hour(30)]
}

test "a period has its start and not its end" {
  expect possible_times(hour(13), hour(50), [fast]) == [hour(10)]
  expect possible_times(hour(21), hour(50), [fast]) == [hour(21)]
}

test "a reading that the clock showed twice has two times, unless the upload came between them" {
  expect possible_times(hour(8), hour(50), [slow]).sorted() == [hour(8), hour(11)]
  expect possible_times(hour(8), hour(9), [slow]) == [hour(8)]
}

test "a scan is undated if it has no reading, one that the clock skipped, or one in the future" {
  expect possible_times(none, hour(50), [slow]).is_empty()
  expect possible_times(hour(16), hour(50), [slow]).is_empty()
  expect possible_times(hour(51), hour(50), []).is_empty()
}

test "a reading up to five minutes after the upload is taken as the upload's time" {
  expect possible_times(hour(1) + 5m, hour(1), []) == [hour(1)]
  expect possible_times(hour(1) + 5m + 1us, hour(1), []).is_empty()
}
