// The general positions in the International Tables for Crystallography, volume A. Those of cm and
// cmm are rewritten for the rhombic cell.
fn general_positions(group: Group) -> Text {
  p2 = "(x, y) (-x, -y)"
  p4 = "{p2} (-y, x) (y, -x)"
  p3 = "(x, y) (-y, x-y) (-x+y, -x)"
  p6 = "{p3} (-x, -y) (y, -x+y) (x-y, x)"
  match group {
    :p1 => "(x, y)"
    :p2 => p2
    :pm => "(x, y) (-x, y)"
    :pg => "(x, y) (-x, y+1/2)"
    :cm => "(x, y) (y, x)"
    :pmm => "{p2} (-x, y) (x, -y)"
    :pmg => "{p2} (-x+1/2, y) (x+1/2, -y)"
    :pgg => "{p2} (-x+1/2, y+1/2) (x+1/2, -y+1/2)"
    :cmm => "{p2} (y, x) (-y, -x)"
    :p4 => p4
    :p4m => "{p4} (-x, y) (x, -y) (y, x) (-y, -x)"
    :p4g => "{p4} (-x+1/2, y+1/2) (x+1/2, -y+1/2) (y+1/2, x+1/2) (-y+1/2, -x+1/2)"
    :p3 => p3
    :p3m1 => "{p3} (-y, -x) (-x+y, y) (x, x-y)"
    :p31m => "{p3} (y, x) (x-y, -y) (-x, -x+y)"
    :p6 => p6
    :p6m => "{p6} (-y, -x) (-x+y, y) (x, x-y) (y, x) (x-y, -y) (-x, -x+y)"
  }
}

expect Group.all.size == 17

test "each group generates the operations in the tables, once each" {
  group = each(Group.all)
  operations = generate(group.generators())
  expected = general_positions(group)
  expect operations.size == expected.count("(")
  expect Set.of(operations.map(operation => "{operation}")).size == operations.size
  expect operations.all(operation => expected.contains("{operation}"))
}

test "the identity is first, and the mirrored operations are the second half" {
  group = each(Group.all)
  operations = generate(group.generators())
  has_reflections = group.name.contains("m") or group.name.contains("g")
  expect operations[0] == identity
  for index, operation in operations {
    is_mirrored = has_reflections and index >= operations.size / 2
    expect (operation.handedness() == :mirrored) == is_mirrored
  }
}
