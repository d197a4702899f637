import ./store { Store }

// Only a store can tell an id's generations apart, since it has the couriers' handles.
fn store_of(capacity: u32) -> Store<Int> { Store<Int>.new(capacity, 8, slot_count: 8, blank: -1) }

test "a revoked handle finds nothing, even after its id is used again" {
  var store = store_of(1)

  // The first's old slot still has its handle. Slot 1 is also what the next generation looks like.
  slot: u32 = each(1, 5)
  first = store.admit(10, slot, group: 2)
  expect store.directory.room() == 0 and store.find(first) == slot

  store.directory.revoke(first)
  expect store.find(first) is none

  second = store.admit(20, slot: 6, group: 3)
  expect store.find(first) is none and store.find(second) == 6 and store.group_of(second) == 3
}

test "a handle from another directory never finds an unused entry" {
  var other = Directory.new(2, 1)
  handles = [other.issue(0, 0), other.issue(1, 0), nobody]
  expect handles.all(handle => store_of(1).find(handle) is none)
}

test "an id is retired when its generations run out" {
  var store = store_of(1)
  store.directory.slots[0] = last_generation - 1
  handle = store.admit(10, 0, 0)
  store.directory.revoke(handle)
  expect store.directory.room() == 0 and store.find(handle) is none and store.find(nobody) is none
}

test "each revoked id is issued once more, with a new generation" (picks: List<u8>) {
  capacity: u32 = each(63, 64, 65, 200)
  var directory = Directory.new(capacity, 1)
  handles = List.filled_by(capacity, _ => directory.issue(0, 0))
  expect handles.map(handle => handle.id) == List.filled_by(capacity, id => u32(id))

  ids = Set.of(picks.map(pick => pick % capacity)).keys()
  for id in ids { directory.revoke(handles[id]) }
  expect directory.room() == ids.size

  again = ids.map(_ => directory.issue(0, 0))
  expect again.sorted_by(handle => handle.id)
    == ids.sorted().map(id => Handle { id, generation: 1 })
}
