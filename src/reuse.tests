import ./hours { hour }

const lost = LastUse {
  label: Label { id: 1, registered_at: hour(0), expires_at: hour(100), quiet_period: 50h },
  is_delivered: false,
  uploads: [],
}

fn delivered(uploads: [Int]) -> LastUse {
  LastUse { ..lost, is_delivered: true, uploads: uploads.map(n => hour(n)) }
}

test "a parcel that was never delivered is quiet from its label's expiry, or from a later upload" {
  expect lost.free_at() == hour(150)
  expect LastUse { ..lost, uploads: [hour(20)] }.free_at() == hour(150)
  expect LastUse { ..lost, uploads: [hour(120)] }.free_at() == hour(170)
}

test "a delivered parcel is quiet from the last upload" {
  expect delivered([60, 70, 10]).free_at() == hour(120)
}

test "a number is kept until its label expires, however early the delivery" {
  expect delivered([10]).free_at() == hour(100)
}
