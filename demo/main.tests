import system { FakeLog, FakeStdout }

test "the sheet has a swatch for each group" {
  var stdout = FakeStdout.new()
  code = with Console = edit stdout, Log = FakeLog.new() { main() }
  expect code == 0
  sheet = stdout.out.utf8_lossy()
  expect Group.all.all(group => sheet.contains(">{group.name}</text>"))
}

test "a swatch has mirrored copies only if its group reflects" {
  group = each(Group.all)
  expect swatch(group).text().contains("#24476b")
  expect swatch(group).text().contains("#c4512f") != (group is :p1 | :p2 | :p3 | :p4 | :p6)
}
