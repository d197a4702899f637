// The passes that a mixed batch makes over its steps. The first checks them all, and each of the
// others makes the steps of one kind. They take a fleet's parts, since it isn't whole in between.
part of couriers

// An array of up to this many slots usually stays in a core's cache, so the passes don't prefetch.
const cached_slots = 32_768

// If a block's first and last couriers are within this many slots, it probably follows a slice.
const nearby_slots = 1024

fn is_join<Record: Plain>(step: Step<Record>) -> Bool { step is :join(_, _) }
fn is_leave<Record: Plain>(step: Step<Record>) -> Bool { step is :leave(_) }
fn is_change<Record: Plain>(step: Step<Record>) -> Bool { step is :change(_, _) }
fn names_courier<Record: Plain>(step: Step<Record>) -> Bool { not is_join(step) }

// Where a batch has its steps of each kind.
data StepSpans { leaves: Span = empty_span, changes: Span = empty_span, joins: Span = empty_span }

// Fails if any step is refused, or the joiners don't fit. It marks the leavers as it goes, and
// clears their marks again.
fn check_steps<Record: Plain>(
  steps: [Step<Record>],
  zones: u32,
  statuses: u32,
  store: Store<Record>,
  edit leavers: Marks,
) -> StepSpans fails BadChange {
  spec room_in_all = store.directory.room() + room_made(steps)

  proved require store.seats_everyone()
  proved require leavers.is_clear() and store.directory.capacity() <= leavers.limit()
  claim never panics
  claim terminates
  claim succeeds
    == (are_accepted(steps, steps.size, zones, statuses, store)
      and count_joins(steps) <= room_in_all)
  claim if fails bad {
    0 <= bad.position < steps.size
      and if bad.reason is :full {
        are_accepted(steps, steps.size, zones, statuses, store)
          and steps[bad.position] is :join(_, _)
          and count_joins(steps[..bad.position]) == room_in_all
      } else {
        are_accepted(steps, bad.position, zones, statuses, store)
          and step_refusal(steps, bad.position, zones, statuses, store) == bad.reason
      }
  }

  claim identical(leavers, old leavers)
  claim if succeeds { result.cover(steps) }

  var room = store.directory.room(), joins = 0, spans = StepSpans {}
  for position, step in steps {
    invariant spans.cover(steps[..position])
    invariant max(spans.leaves.start, max(spans.changes.start, spans.joins.start)) <= position
    invariant joins == count_joins(steps[..position])
    invariant room == store.directory.room() + room_made(steps[..position])
    invariant are_accepted(steps, position, zones, statuses, store)
    invariant leavers.limit() == (old leavers).limit() and marks_only(leavers, steps, 0, position)
    invariant every handle: Handle {
      store.record_of(handle) is none
        or leavers.is_marked(id_of(handle)) == (leaves_at(steps, handle) < position)
    }

    if position % block_size == 0 {
      prefetch_named(store, steps[position..].first_items(block_size))
    }

    if step.refusal(zones, statuses, store, leavers) is some(reason) {
      unmark_leavers(steps[..position], edit leavers)
      proof leavers.is_the_clear_set(old leavers)
      fail BadChange { position, reason }
    }

    match step {
      :join(_, _) => {
        spans.joins.extend_to(position)
        joins += 1
      }
      :leave(handle) => {
        spans.leaves.extend_to(position)
        leavers.add(id_of(handle))
        room += Int(not retires_id(handle))
      }
      :change(_, _) => spans.changes.extend_to(position)
    }
  }

  unmark_leavers(steps, edit leavers)
  proof leavers.is_the_clear_set(old leavers)
  if joins > room {
    fail BadChange { position: first_join_beyond(steps, room), reason: :full }
  }

  spans
}

// The position of the first join that there's no room for.
fn first_join_beyond<Record: Plain>(steps: [Step<Record>], room: Int) -> Int {
  proved require 0 <= room < count_joins(steps)
  claim never panics
  claim 0 <= result < steps.size and steps[result] is :join(_, _)
  claim count_joins(steps[..result]) == room

  var joins = 0
  for position, step in steps {
    invariant joins == count_joins(steps[..position]) <= room

    joins += Int(is_join(step))
    if joins > room { return position }
  }

  panic("the joins were counted, and there are too many")
}

// Why a step is refused, if it comes after those of these leavers.
fn Step.refusal(self, zones: u32, statuses: u32, store: Store<Record>, leavers: Marks) -> Refusal? {
  proved require store.seats_everyone() and store.directory.capacity() <= leavers.limit()

  match self {
    :join(_, group) | :change(_, group) if not group.exists(zones, statuses) => :no_such_group
    :join(_, _) => none
    :leave(handle) | :change(handle, _) => {
      if store.find(handle) is none or leavers.has(id_of(handle)) { :no_such_courier } else { none }
    }
  }
}

fn unmark_leavers<Record: Plain>(steps: [Step<Record>], edit leavers: Marks) {
  proved require marks_only(leavers, steps, 0, steps.size)
  proved require every step in steps {
    if step is :leave(handle) { id_of(handle) < leavers.limit() }
  }

  claim never panics
  claim leavers.is_clear() and leavers.limit() == (old leavers).limit()

  // Clearing 16 words takes about as long as looking at one step.
  if leavers.block_count() <= 16 * steps.size { return leavers.clear() }
  for _position, step in steps {
    invariant leavers.limit() == (old leavers).limit()
    invariant marks_only(leavers, steps, _position, steps.size)

    if step is :leave(handle) { leavers.set(id_of(handle), false) }
  }
}

// Takes out the leavers, and answers their steps with their records. Returns
// how many left, and how many moves it took to close up behind them.
fn dismiss_leavers<Record: Plain>(
  steps: [Step<Record>],
  span: Span,
  edit answers: [Answer<Record>],
  edit layout: Layout,
  edit store: Store<Record>,
) -> (Int, Int) {
  proved require is_laid_out(layout, store)
    and homes(layout, store) == store.directory.assignments()
  proved require steps.size <= answers.size and are_valid(steps, store)
  proved require covers(span, steps, is_leave)
  claim never panics
  claim terminates
  claim is_laid_out(layout, store) and homes(layout, store) == store.directory.assignments()
  claim layout.is_like(old layout)
    and store.directory.capacity() == (old store).directory.capacity()
  claim have_left(store, old store, steps, steps.size)
  claim answers_leaves(answers, old answers, old store, steps, steps.size)
  claim store.size() == (old store).size() - count_leaves(steps)
  claim store.directory.room() == (old store).directory.room() + room_made(steps)
  claim 0 <= result.1 <= result.0 == count_leaves(steps)

  var left = 0, moves = 0, sieve = Sieve.new(span)
  spec var done = 0
  while sieve.next(steps, is_leave, (block, bits) => prefetch_leavers(store, block, bits))
      is some(position) {
    invariant sieve.sifts(steps, is_leave) and done == sieve.passed
    invariant is_laid_out(layout, store) and homes(layout, store) == store.directory.assignments()
    invariant layout.is_like(old layout)
      and store.directory.capacity() == (old store).directory.capacity()
    invariant have_left(store, old store, steps, sieve.passed)
    invariant answers_leaves(answers, old answers, old store, steps, sieve.passed)
    invariant store.size() == (old store).size() - left
    invariant store.directory.room()
      == (old store).directory.room() + room_made(steps[..sieve.passed])
    invariant 0 <= moves <= left == count_leaves(steps[..sieve.passed])
    decreases steps.size - sieve.passed

    :leave(handle) = steps[position] else panic("the sieve finds leaves")
    slot = store.slot_of(handle)
    answers[position] = :left(store.slots[slot].record)

    // This saves a long search, which each program that imports the package would repeat.
    proof store.reads_slot(-1, slot)
    moves += chain.dismiss(edit layout, edit store, slot)
    left += 1
    proof skips_to_leave(steps, done, position)
    spec done = position + 1
  }

  (left, moves)
}

// Starts the batch with the changes of those who haven't left. Nobody has joined yet, so their ids
// are enough to tell.
fn stage_changes<Record: Plain>(
  steps: [Step<Record>],
  span: Span,
  edit answers: [Answer<Record>],
  statuses: u32,
  edit batch: Batch,
  layout: Layout,
  edit store: Store<Record>,
) {
  proved require is_laid_out(layout, store)
    and homes(layout, store) == store.directory.assignments()
  proved require batch.is_idle(store.directory.capacity(), layout.group_count())
  proved require steps.size <= answers.size and have_groups(steps, statuses, layout.group_count())
  proved require every step in steps {
    if step is :change(handle, _) { is_told_by_id(store, handle) }
  }

  proved require covers(span, steps, is_change)
  claim never panics
  claim terminates
  claim is_laid_out(layout, store) and store.keeps_seats(old store)
  claim batch.is_staging(homes(layout, store), store.directory, layout.group_count())
  claim batch.size == 0 or any step in steps { step is :change(_, _) }
  claim have_changed(store, old store, steps, steps.size, statuses)
  claim answers_changes(answers, old answers, steps, steps.size)

  batch.clear()
  lies_in: Homes = proof_only(homes(layout, store))
  var sieve = Sieve.new(span)
  spec var done = 0
  while sieve.next(steps, is_change, (block, bits) => prefetch_changes(store, block, bits))
      is some(position) {
    invariant sieve.sifts(steps, is_change) and done == sieve.passed
    invariant batch.is_staging(lies_in, store.directory, layout.group_count())
    invariant batch.size == 0 or any step in steps { step is :change(_, _) }
    invariant store.keeps_seats(old store) and store.seats_everyone()
    invariant have_changed(store, old store, steps, sieve.passed, statuses)
    invariant answers_changes(answers, old answers, steps, sieve.passed)
    decreases steps.size - sieve.passed

    :change(handle, group) = steps[position] else panic("the sieve finds changes")
    answers[position] = :nothing
    proof skips_other_steps(steps, done, position)
    spec done = position + 1
    if store.directory.has(id_of(handle)) {
      batch.stage(edit store, handle, group.number(statuses), lies_in)
    }
  }

  proof skips_other_steps(steps, done, steps.size)
}

// Adds the joiners, answers their steps with their handles, and finishes the batch with those who
// have yet to be moved. Returns how many joined.
fn admit_joiners<Record: Plain>(
  steps: [Step<Record>],
  span: Span,
  edit answers: [Answer<Record>],
  statuses: u32,
  edit batch: Batch,
  edit layout: Layout,
  edit store: Store<Record>,
) -> Int {
  proved require is_laid_out(layout, store)
    and store.has_enough_slots()
    and layout.group_count() > 0
  proved require batch.is_staging(homes(layout, store), store.directory, layout.group_count())
  proved require steps.size <= answers.size and have_groups(steps, statuses, layout.group_count())
  proved require count_joins(steps) <= store.directory.room()
  proved require covers(span, steps, is_join)
  claim never panics
  claim terminates
  claim batch.is_ready(layout, store) and layout.is_like(old layout)
  claim store.directory.capacity() == (old store).directory.capacity()
  claim result == count_joins(steps) and (result > 0 or batch.size <= (old batch).size)
  claim store.size() == (old store).size() + result
  claim store.directory.room() == (old store).directory.room() - result
  claim have_joined(store, old store, steps, answers, steps.size, statuses)
  claim keeps_other_answers(answers, old answers, steps)

  var joined = 0, front_group: u32 = 0, sieve = Sieve.new(span)
  while sieve.next(steps, is_join, (_, _) => {}) is some(position) {
    invariant sieve.sifts(steps, is_join) and joined == count_joins(steps[..sieve.passed])
    invariant is_laid_out(layout, store) and layout.is_like(old layout)
    invariant layout.is_tight_before(front_group)
    invariant batch.is_staging(homes(layout, store), store.directory, layout.group_count())
    invariant joined > 0 or batch.size == (old batch).size
    invariant store.directory.capacity() == (old store).directory.capacity()
    invariant store.size() == (old store).size() + joined
    invariant store.directory.room() == (old store).directory.room() - joined
    invariant have_joined(store, old store, steps, answers, sieve.passed, statuses)
    invariant keeps_other_answers(answers, old answers, steps)
    decreases steps.size - sieve.passed

    :join(record, group) = steps[position] else panic("the sieve finds joins")
    number = group.number(statuses)
    handle = batch.admit(edit layout, edit store, record, number, :nearby, edit front_group)
    answers[position] = :joined(handle)
    joined += 1
  }

  batch.finish(store.directory, proof_only(homes(layout, store)))
  joined
}

// These ask for the memory that a pass is going to need, for one block of steps.
inline fn prefetch_named<Record: Plain>(store: Store<Record>, block: [Step<Record>]) {
  if not are_scattered(store, block) { return }
  prefetch_each(block, sift(block, names_courier), handle => store.prefetch_courier(handle))
}

inline fn prefetch_leavers<Record: Plain>(store: Store<Record>, block: [Step<Record>], bits: u64) {
  if not are_scattered(store, block) { return }
  prefetch_each(block, bits, handle => {
    store.directory.prefetch_group(id_of(handle))
    store.prefetch_courier(handle)
  })
}

inline fn prefetch_changes<Record: Plain>(store: Store<Record>, block: [Step<Record>], bits: u64) {
  if store.slots.size <= cached_slots { return }
  prefetch_each(block, bits, handle => store.prefetch_entry(handle))
}

// Visits the courier of each step that has a bit. In one short loop, the waits for memory overlap.
inline fn prefetch_each<Record: Plain>(block: [Step<Record>], bits: u64, prefetch: fn(Handle)) {
  var rest = bits
  while rest != 0 and block.get(rest.trailing_zeros()) is some(step) {
    decreases rest

    if step is :leave(handle) | :change(handle, _) { prefetch(handle) }
    rest &= rest - 1
  }
}

// Guesses whether a block's couriers are worth asking for. They aren't in a small fleet, or if they
// come in the order of a slice, which the processor follows by itself.
fn are_scattered<Record: Plain>(store: Store<Record>, block: [Step<Record>]) -> Bool {
  if store.slots.size <= cached_slots { return false }
  first = likely_slot(store, block, 0) else return true
  last = likely_slot(store, block, block.size - 1) else return true
  (Int(first) - last).abs() > nearby_slots
}

fn likely_slot<Record: Plain>(store: Store<Record>, block: [Step<Record>], at: Int) -> u32? {
  match try block.get(at) {
    :leave(handle) | :change(handle, _) => store.directory.likely_slot(id_of(handle))
    :join(_, _) => none
  }
}
