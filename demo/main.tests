import system { FakeLog, FakeStdout }

test "the sheet has a swatch for each group" {
  var stdout = FakeStdout.new()
  code = with Console = edit stdout, Log = FakeLog.new() { main() }
  expect code == 0
  sheet = stdout.out.utf8_lossy()
  expect Group.all.all(group => sheet.contains(">{group.name}</text>"))
  expect sheet.contains(damask().text())
}

test "a swatch has mirrored copies only if its group reflects" {
  group = each(Group.all)
  expect swatch(group).text().contains("#24476b")
  expect swatch(group).text().contains("#c4512f") != (group is :p1 | :p2 | :p3 | :p4 | :p6)
}

test "the damask's sprigs face each other across an upright mirror, inside its tile" {
  drawn = damask().text()
  expect drawn.contains("points='8.0,3.0 16.0,3.0 24.0,3.5 ")
  expect drawn.contains("points='88.0,3.0 80.0,3.0 72.0,3.5 ")
  expect drawn.contains("points='0.0,0.0 96.0,0.0 96.0,64.0 0.0,64.0'")
}
