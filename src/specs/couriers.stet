// The terms that a fleet's claims are written in. They're never compiled, and a program that
// imports the package can use the `pub` ones in its own claims.
part of couriers

pub spec fn Fleet.has_group(self, group: Group) -> Bool {
  0 <= group.zone < @zones and 0 <= group.status < @statuses
}

pub spec fn Fleet.boundaries_between(self, a: Group, b: Group) -> Int {
  (number_for(a, @statuses) - number_for(b, @statuses)).abs()
}

// How many more couriers the fleet can take.
pub spec fn Fleet.room(self) -> Int { @store.directory.room() }

// How much room the couriers would make by leaving. One who's the last of its id makes none.
pub spec fn Fleet.room_held(self) -> Int { @store.room_held() }

// Whether two fleets have the same number of groups and slots.
pub spec fn Fleet.is_like(self, other: Fleet<Record>) -> Bool { @layout.is_like(other.layout) }

// Whether each group, and each gap of empty slots, is as large in one fleet as in the other.
pub spec fn Fleet.has_shape_of(self, other: Fleet<Record>) -> Bool {
  @layout.shape() == other.layout.shape()
}

// Whether this is the handle of a courier who has been removed.
pub spec fn Fleet.has_removed(self, handle: Handle) -> Bool {
  claim if result { @get(handle) is none }

  @store.has_removed(handle)
}

// Whether the fleet has ever given out this handle.
pub spec fn Fleet.has_issued(self, handle: Handle) -> Bool { @has(handle) or @has_removed(handle) }

// Whether a handle finds the same record, in the same group, as it did earlier.
pub spec fn Fleet.keeps(self, earlier: Fleet<Record>, handle: Handle) -> Bool {
  identical(@get(handle), earlier.get(handle)) and @group_of(handle) == earlier.group_of(handle)
}

// Whether nobody has come or gone, and every handle finds the same record as it did earlier.
pub spec fn Fleet.keeps_records(self, earlier: Fleet<Record>) -> Bool {
  @size == earlier.size
    and @room() == earlier.room()
    and every handle: Handle { identical(@get(handle), earlier.get(handle)) }
}

// How many couriers are in other slots than they were earlier.
pub spec fn Fleet.moves_since(self, earlier: Fleet<Record>) -> Int {
  @store.seating(-1).moves_since(earlier.store.seating(-1))
}

// Whether a handle is a new one, and finds this arrival.
pub spec fn Fleet.has_added(
  self,
  earlier: Fleet<Record>,
  handle: Handle,
  arrival: Arrival<Record>,
) -> Bool {
  not earlier.has_issued(handle)
    and identical(@get(handle), some(arrival.record))
    and @group_of(handle) == arrival.group
}

// Whether each arrival has a new handle of its own, and every other handle finds what it did.
pub spec fn Fleet.has_added_all(
  self,
  earlier: Fleet<Record>,
  handles: [Handle],
  arrivals: [Arrival<Record>],
) -> Bool {
  handles.size == arrivals.size
    and handles.all_distinct(handle => handle)
    and (every at, handle in handles { @has_added(earlier, handle, arrivals[at]) })
    and every other: Handle { handles.has(other) or @keeps(earlier, other) }
}

pub spec fn Fleet.refusal_of(self, change: Change) -> Refusal? {
  if not @has_group(change.to) { return :no_such_group }
  if @has(change.courier) { none } else { :no_such_courier }
}

pub spec fn Fleet.is_first_refused(self, changes: [Change], bad: BadChange) -> Bool {
  0 <= bad.position < changes.size
    and @refusal_of(changes[bad.position]) == bad.reason
    and changes[..bad.position].all(change => @refusal_of(change) is none)
}

pub spec fn Fleet.is_first_turned_away(self, arrivals: [Arrival<Record>], bad: BadChange) -> Bool {
  0 <= bad.position < arrivals.size
    and bad.position <= @room()
    and arrivals[..bad.position].all(arrival => @has_group(arrival.group))
    and if @has_group(arrivals[bad.position].group) {
      bad.reason is :full and bad.position == @room()
    } else {
      bad.reason is :no_such_group
    }
}

// The group in the last of the changes that names a courier.
pub spec fn last_given(changes: [Change], handle: Handle) -> Group? {
  last = try changes.last()
  if last.courier == handle { last.to } else { last_given(changes[..changes.size - 1], handle) }
}

pub spec fn count_joins<Record: Plain>(steps: [Step<Record>]) -> Int {
  steps.count(step => step is :join(_, _))
}

pub spec fn count_leaves<Record: Plain>(steps: [Step<Record>]) -> Int {
  steps.count(step => step is :leave(_))
}

// How many joiners the leavers make room for.
pub spec fn room_made<Record: Plain>(steps: [Step<Record>]) -> Int {
  steps.count(step => step is :leave(handle) and not is_last_of_id(handle))
}

// The position of the first step at which a courier leaves, or the number of steps if there's none.
pub spec fn leaves_at<Record: Plain>(steps: [Step<Record>], handle: Handle) -> Int {
  opaque

  claim 0 <= result <= steps.size
  claim result == steps.size or steps[result] is :leave(leaver) and leaver == handle
  claim every at, step in steps {
    if step is :leave(leaver) and leaver == handle { result <= at }
  }

  steps.find_where(step => step is :leave(leaver) and leaver == handle) else steps.size
}

// The group in the last change that names a courier, among the first few steps.
pub spec fn last_change<Record: Plain>(
  steps: [Step<Record>],
  count: Int,
  handle: Handle,
) -> Group? {
  decreases count

  step = try steps.get(count - 1)
  if step is :change(courier, group) and courier == handle { return group }
  last_change(steps, count - 1, handle)
}

// Why the step at a position would be refused, apart from room.
pub spec fn Fleet.refusal_at(self, steps: [Step<Record>], position: Int) -> Refusal? {
  step = try steps.get(position)
  if step is :join(_, group) | :change(_, group) and not @has_group(group) { return :no_such_group }
  if step is :leave(handle) | :change(handle, _) {
    if not @has(handle) or leaves_at(steps, handle) < position { return :no_such_courier }
  }

  none
}

pub spec fn Fleet.accepts_first(self, steps: [Step<Record>], count: Int) -> Bool {
  every position in 0..count { @refusal_at(steps, position) is none }
}

// Whether this is the first bad step, or there's none and it's the first join that doesn't fit.
pub spec fn Fleet.is_refused_at(self, steps: [Step<Record>], bad: BadChange) -> Bool {
  0 <= bad.position < steps.size
    and if bad.reason is :full {
      @accepts_first(steps, steps.size)
        and steps[bad.position] is :join(_, _)
        and count_joins(steps[..bad.position]) == @room() + room_made(steps)
    } else {
      @accepts_first(steps, bad.position) and @refusal_at(steps, bad.position) == bad.reason
    }
}

// Whether each step has been made and answered, and nothing else has happened to anyone.
pub spec fn Fleet.has_made_steps(
  self,
  earlier: Fleet<Record>,
  steps: [Step<Record>],
  answers: [Answer<Record>],
) -> Bool {
  steps.size <= answers.size
    and (every at, step in steps { @has_answered(earlier, step, answers[at]) })
    and have_own_handles(steps, answers, steps.size)
    and every handle: Handle {
      if earlier.has(handle) {
        leaves_at(steps, handle) < steps.size
          or identical(@get(handle), earlier.get(handle))
            and @group_of(handle)
              == (last_change(steps, steps.size, handle) else earlier.group_of(handle))
      } else {
        not @has(handle) or is_joiner(steps, answers, steps.size, handle)
      }
    }
}

// A join gives a new handle that finds its joiner, and a leave gives its own courier's record.
pub spec fn Fleet.has_answered(
  self,
  earlier: Fleet<Record>,
  step: Step<Record>,
  answer: Answer<Record>,
) -> Bool {
  match step {
    :join(record, group) =>
      answer is :joined(handle) and @has_added(earlier, handle, Arrival { record, group })
    :leave(handle) => answer is :left(record)
      and identical(earlier.get(handle), some(record))
      and @has_removed(handle)
    :change(_, _) => answer is :nothing
  }
}

// The handle that the step at a position was given, if it's a join.
pub spec fn joiner_at<Record: Plain>(
  steps: [Step<Record>],
  answers: [Answer<Record>],
  at: Int,
) -> Handle? {
  if steps.get(at) is some(:join(_, _)) and answers.get(at) is some(:joined(handle)) {
    handle
  } else {
    none
  }
}

// Whether one of the first few steps is a join that was given this handle.
pub spec fn is_joiner<Record: Plain>(
  steps: [Step<Record>],
  answers: [Answer<Record>],
  count: Int,
  handle: Handle,
) -> Bool {
  any at in 0..count { joiner_at(steps, answers, at) == handle }
}

// Whether no two joins among the first few steps were given the same handle.
pub spec fn have_own_handles<Record: Plain>(
  steps: [Step<Record>],
  answers: [Answer<Record>],
  count: Int,
) -> Bool {
  every later in 0..count {
    every at in 0..later {
      joiner_at(steps, answers, at) is none
        or joiner_at(steps, answers, at) != joiner_at(steps, answers, later)
    }
  }
}

// A group's position among all the groups, and the group that's at a position.
spec fn number_for(group: Group, statuses: Int) -> Int {
  opaque
  group.zone * statuses + group.status
}

spec fn group_for(number: Int, statuses: Int) -> Group? {
  opaque

  claim (result is not none) == (0 <= number < 1 << 32 and statuses > 0)
  claim if result is some(group) { number_for(group, statuses) == number }

  if 0 <= number < 1 << 32 and statuses > 0 {
    Group { zone: number / statuses, status: number % statuses }
  } else {
    none
  }
}
