test "a full catalog refuses new rooms and plans, but its own can still be changed" {
  var full = Catalog {}
  for i in 0..max_rooms { full.put_room("room{i}", Room {}) }
  for i in 0..max_plans { full.put_plan("plan{i}", Plan {}) }
  expect full.put_room("extra", Room {}) fails error.Error { status: 409, .. }
  expect full.put_plan("extra", Plan {}) fails error.Error { status: 409, .. }
  full.put_room("room0", Room {})
  full.put_plan("plan0", Plan { round_to: 1 })
}
