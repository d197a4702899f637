// The passes that a mixed batch makes over its steps. The first checks them all, and each of the
// others makes the steps of one kind. They take a fleet's parts, since it isn't whole in between.
part of couriers

fn is_join<Record: Plain>(step: Step<Record>) -> Bool { step is :join(_, _) }
fn is_leave<Record: Plain>(step: Step<Record>) -> Bool { step is :leave(_) }
fn is_change<Record: Plain>(step: Step<Record>) -> Bool { step is :change(_, _) }
fn names_courier<Record: Plain>(step: Step<Record>) -> Bool { not is_join(step) }

// Fails if any step is refused, or the joiners don't fit. Otherwise it marks the leavers.
fn check_steps<Record: Plain>(
  steps: [Step<Record>],
  zones: u32,
  statuses: u32,
  store: Store<Record>,
  edit leavers: Marks,
) fails BadChange {
  var room = store.directory.room(), joins = 0
  var far = Scout.new(2 * lookahead), near = Scout.new(lookahead)
  for position, step in steps {
    if names_courier(step) {
      far.advance(steps, names_courier, later => store.prefetch_entry(later))
      near.advance(steps, names_courier, later => store.prefetch_courier(later))
    }

    if step.refusal(zones, statuses, store, leavers) is some(reason) {
      unmark_leavers(steps[..position], edit leavers)
      fail BadChange { position, reason }
    }

    joins += Int(is_join(step))
    if step is :leave(handle) {
      leavers.add(id_of(handle))
      room += Int(not retires_id(handle))
    }
  }

  if joins > room {
    unmark_leavers(steps, edit leavers)

    fail BadChange { position: first_join_beyond(steps, room), reason: :full }
  }
}

// The position of the first join that there's no room for.
fn first_join_beyond<Record: Plain>(steps: [Step<Record>], room: Int) -> Int {
  var joins = 0
  for position, step in steps {
    joins += Int(is_join(step))
    if joins > room { return position }
  }

  panic("the joins were counted, and there are too many")
}

// Why a step is refused, if it comes after those of these leavers.
fn Step.refusal(self, zones: u32, statuses: u32, store: Store<Record>, leavers: Marks) -> Refusal? {
  match self {
    :join(_, group) | :change(_, group) if not group.exists(zones, statuses) => :no_such_group
    :join(_, _) => none
    :leave(handle) | :change(handle, _) => {
      if store.find(handle) is none or leavers.has(id_of(handle)) { :no_such_courier } else { none }
    }
  }
}

// Clearing all of the marks would take a small batch too long.
fn unmark_leavers<Record: Plain>(steps: [Step<Record>], edit leavers: Marks) {
  for step in steps {
    if step is :leave(handle) { leavers.set(id_of(handle), false) }
  }
}

// Takes out the leavers, clears their marks, and answers their steps with their records. Returns
// how many left, and how many moves it took to close up behind them.
fn dismiss_leavers<Record: Plain>(
  steps: [Step<Record>],
  edit answers: [Answer<Record>],
  edit layout: Layout,
  edit store: Store<Record>,
  edit leavers: Marks,
) -> (Int, Int) {
  var left = 0, moves = 0, sieve = Sieve.new()
  var far = Scout.new(2 * lookahead), near = Scout.new(lookahead)
  while sieve.next(steps, is_leave) is some(position) {
    far.advance(steps, is_leave, later => store.prefetch_entry(later))
    near.advance(steps, is_leave, later => store.prefetch_courier(later))
    :leave(handle) = steps[position] else panic("the sieve finds leaves")
    slot = store.find(handle) else panic("a leaver was checked to be in the fleet")
    answers[position] = :left(store.slots[slot].record)
    moves += chain.dismiss(edit layout, edit store, slot)
    leavers.set(id_of(handle), false)
    left += 1
  }

  (left, moves)
}

// Starts the batch with the changes of those who haven't left. Nobody has joined yet, so their ids
// are enough to tell.
fn stage_changes<Record: Plain>(
  steps: [Step<Record>],
  edit answers: [Answer<Record>],
  statuses: u32,
  edit batch: Batch,
  layout: Layout,
  edit store: Store<Record>,
) {
  batch.clear()
  lies_in: Homes = proof_only(homes(layout, store))
  var sieve = Sieve.new(), scout = Scout.new(2 * lookahead)
  while sieve.next(steps, is_change) is some(position) {
    scout.advance(steps, is_change, later => store.prefetch_entry(later))
    :change(handle, group) = steps[position] else panic("the sieve finds changes")
    answers[position] = :nothing
    if store.directory.has(id_of(handle)) {
      batch.stage(edit store, handle, group.number(statuses), lies_in)
    }
  }
}

// Adds the joiners, answers their steps with their handles, and finishes the batch with those who
// have yet to be moved. Returns how many joined.
fn admit_joiners<Record: Plain>(
  steps: [Step<Record>],
  edit answers: [Answer<Record>],
  statuses: u32,
  edit batch: Batch,
  edit layout: Layout,
  edit store: Store<Record>,
) -> Int {
  var joined = 0, waiting_group: u32 = 0, sieve = Sieve.new()
  while sieve.next(steps, is_join) is some(position) {
    :join(record, group) = steps[position] else panic("the sieve finds joins")
    number = group.number(statuses)
    handle = batch.admit_nearby(edit layout, edit store, record, number, edit waiting_group)
    answers[position] = :joined(handle)
    joined += 1
  }

  batch.finish(store.directory, proof_only(homes(layout, store)))
  joined
}

// Runs ahead of a pass, so that the memory for a step has been asked for when the pass gets there.
type Scout { sieve: Sieve, stride: Size }

fn Scout.new(lead: Size) -> Scout { Scout { sieve: Sieve.new(), stride: lead } }

// Prefetches for the courier of the next step that's wanted, or at first for enough to get ahead.
inline fn Scout.advance<Record: Plain>(
  edit self,
  steps: [Step<Record>],
  is_wanted: fn(Step<Record>) -> Bool,
  prefetch: fn(Handle),
) {
  for _ in 0..replace(edit @stride, 1) {
    position = @sieve.next(steps, is_wanted) else return
    if steps[position] is :leave(handle) | :change(handle, _) { prefetch(handle) }
  }
}
