// Laws about several calls, in a caller's terms. Each is a function that makes those calls. This
// file has no "pub module" line, so the package's users can't import it.
import ./couriers { Answer, Arrival, Change, Courier, Fleet, Group, Handle, Setup, Step }

// Anything that a caller can do to a fleet.
pub type Call =
  | add(Int, Group)
  | add_all(List<Arrival<Int>>)
  | remove(Handle)
  | move(Handle, Group)
  | apply(List<Change>)
  | change_shift(List<Step<Int>>, List<Answer<Int>>)
  | set_record(Handle, Int)
  | restore_reserves
  | clear

// Editing a record through its handle changes that record, and nothing else that a caller can see.
pub fn set_record(edit fleet: Fleet<Int>, handle: Handle, wanted: Int) {
  claim never panics
  claim fleet.get(handle) == if (old fleet).has(handle) { some(wanted) } else { none }
  claim every other: Handle {
    (other == handle or fleet.get(other) == (old fleet).get(other))
      and fleet.group_of(other) == (old fleet).group_of(other)
      and fleet.has_removed(other) == (old fleet).has_removed(other)
  }

  if edit fleet.get(handle) is some(record) { record = wanted }
}

// A removed courier's handle never finds anyone again, whatever calls come later.
pub fn remove_then_call(edit fleet: Fleet<Int>, handle: Handle, calls: [Call]) {
  claim if (old fleet).has(handle) { fleet.get(handle) is none and fleet.group_of(handle) is none }

  if fleet.remove(handle) is none { return }
  for call in calls {
    invariant fleet.has_removed(handle)

    make(edit fleet, call)
  }
}

// Nor does the handle of one who left in a mixed batch.
pub fn leave_then_call(
  edit fleet: Fleet<Int>,
  steps: [Step<Int>],
  edit answers: [Answer<Int>],
  calls: [Call],
) {
  claim if succeeds {
    every step in steps {
      if step is :leave(handle) { fleet.get(handle) is none and fleet.group_of(handle) is none }
    }
  }

  fleet.change_shift(steps, edit answers)
  for call in calls {
    invariant every step in steps {
      if step is :leave(handle) { fleet.has_removed(handle) }
    }

    make(edit fleet, call)
  }
}

// Nor does any handle that was given out before the fleet was emptied.
pub fn clear_then_call(edit fleet: Fleet<Int>, handle: Handle, calls: [Call]) {
  claim if (old fleet).has_issued(handle) {
    fleet.get(handle) is none and fleet.group_of(handle) is none
  }

  fleet.clear()
  for call in calls {
    invariant if (old fleet).has_issued(handle) { fleet.has_removed(handle) }

    make(edit fleet, call)
  }
}

// After emptying, every group still exists, and nobody is in its slice.
pub fn clear_then_scan(edit fleet: Fleet<Int>, group: Group) -> Bool {
  claim if (old fleet).has_group(group) { succeeds and result }

  fleet.clear()
  fleet.members(group).is_empty() and fleet.count(group) == 0
}

// However the day went, emptying puts every group and every reserve back where it began.
pub fn call_then_clear(setup: Setup, calls: [Call]) -> ProofOnly<Bool> {
  claim if succeeds { result }

  new = Fleet<Int>.new(setup, 0)
  var fleet = copy new
  for call in calls {
    invariant fleet.is_like(new)

    make(edit fleet, call)
  }

  fleet.clear()
  proof_only(fleet.has_shape_of(new))
}

// No courier is lost or damaged. Whatever calls are made, its handle finds its record, until one
// removes it, edits it or empties the fleet.
pub fn call_others(edit fleet: Fleet<Int>, handle: Handle, calls: [Call]) {
  claim if (old fleet).has(handle) { fleet.get(handle) == (old fleet).get(handle) }

  for call in calls {
    if not replaces_record(call, handle) { make(edit fleet, call) }
  }
}

// A scan of every group meets each courier exactly once, and never meets one who isn't in the
// fleet.
pub fn times_scanned(fleet: Fleet<Int>, handle: Handle) -> Int {
  claim succeeds and result == Int(fleet.has(handle))

  spec home = fleet.group_of(handle)
  var times = 0
  for zone in 0..fleet.zones {
    invariant times == Int(home is some(group) and group.zone < zone)

    for status in 0..fleet.statuses {
      invariant times == Int(
        home is some(group) and (group.zone < zone or group.zone == zone and group.status < status)
      )

      times += times_among(fleet.members(Group { zone, status }), handle)
    }
  }

  times
}

fn times_among(found: [Courier<Int>], handle: Handle) -> Int {
  proved require found.all_distinct(courier => courier.handle)
  claim result == Int(found.any(courier => courier.handle == handle))

  var times = 0
  for courier in found { times += Int(courier.handle == handle) }

  times
}

fn replaces_record(call: Call, handle: Handle) -> Bool {
  match call {
    :remove(named) | :set_record(named, _) => named == handle
    :change_shift(steps, _) => steps.any(step => step is :leave(named) and named == handle)
    :clear => true
    else => false
  }
}

// Makes a call, and carries on if it's refused.
fn make(edit fleet: Fleet<Int>, call: Call) {
  claim fleet.is_like(old fleet)
  claim every handle: Handle {
    fleet.has_removed(handle) or not (old fleet).has_removed(handle)
  }

  claim every handle: Handle {
    if (old fleet).has(handle) and not replaces_record(call, handle) {
      fleet.get(handle) == (old fleet).get(handle)
    }
  }

  match call {
    :add(record, group) => _ = fleet.add(record, group) catch _ { return }
    :add_all(arrivals) => _ = fleet.add_all(arrivals) catch _ { return }
    :remove(handle) => _ = fleet.remove(handle)
    :move(handle, group) => _ = fleet.move(handle, group) catch _ { return }
    :apply(changes) => _ = fleet.apply(changes) catch _ { return }
    :change_shift(steps, space) => {
      var answers = copy space
      _ = fleet.change_shift(steps, edit answers) catch _ { return }
    }
    :set_record(handle, record) => set_record(edit fleet, handle, record)
    :restore_reserves => fleet.restore_reserves()
    :clear => fleet.clear()
  }
}
