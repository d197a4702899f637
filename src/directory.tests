test "a revoked handle finds nothing, even after its id is used again" {
  var directory = Directory.new(1)
  first = directory.issue(slot: 5, group: 2)
  expect directory.room() == 0 and directory.find(first)?.group == 2
  expect directory.slot(first.id) == 5

  directory.revoke(first)
  expect directory.find(first) is none

  second = directory.issue(slot: 6, group: 3)
  expect directory.find(first) is none and directory.find(second)?.group == 3
}

test "a handle from another directory never finds an unused entry" {
  var other = Directory.new(2)
  handles = [other.issue(0, 0), other.issue(1, 0), nobody]
  expect handles.all(handle => Directory.new(1).find(handle) is none)
}

test "an id is retired when its generations run out" {
  var directory = Directory.new(1)
  directory.entries[0].generation = last_generation - 1
  handle = directory.issue(0, 0)
  directory.revoke(handle)
  expect directory.room() == 0 and directory.find(handle) is none and directory.find(nobody) is none
}
