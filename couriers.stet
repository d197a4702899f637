// Keeps every courier in one array, grouped by zone and status, so that each group is a slice.
//
// Couriers move within the array as they change groups, and a handle finds its courier wherever it
// is. Only `Fleet.new` allocates.
//
// This file has the calls. The batches' workings are in src/apply.stet and src/shift.stet, and the
// terms that the claims use are in src/specs/couriers.stet.

pub module

part src/apply, src/shift, src/specs/couriers, src/proofs/couriers, src/proofs/shift

import ./src/batch { Batch, Homes, rehearse }
import ./src/chain { fills_span, homes, is_laid_out }
import ./src/directory { id_of, retires_id }
import ./src/layout { Layout }
import ./src/marks { Marks }
import ./src/regroup { Regrouper }
import ./src/sieve { Sieve, block_size, covers, sift }
import ./src/span { Span, empty_span }
import ./src/store { Store, is_last_of_id }

// How many of a slice's couriers are asked for ahead of a scan. It's about what the fastest cache
// holds, if records are small.
const scan_lookahead = 1024

// Up to this many couriers usually stay in a core's cache, so prefetching doesn't help their scans.
const cached_couriers = 32_768

pub type Handle = directory.Handle
pub type Courier<Record: Plain> = store.Courier<Record>

// Zones and statuses are numbered from 0. Groups lie in order of zone, and then of status.
pub data Group { zone: Int, status: Int }

// The array has a slot for each of `capacity` couriers, and `reserve` more for each group.
pub data Setup { zones: Int, statuses: Int, capacity: Int, reserve: Int = 4 }

pub type SetupError = no_groups | negative_size | too_large

SetupError is Shown {
  fn text(self) -> Text {
    match self {
      :no_groups => "a fleet needs at least one zone and one status"
      :negative_size => "a fleet's capacity and reserve can't be negative"
      :too_large => "a fleet needs fewer than 2^32 groups, and fewer than 2^32 slots"
    }
  }
}

// Why a call was refused. A call that's refused changes nothing.
pub type Refusal = full | no_such_group | no_such_courier

Refusal is Shown {
  fn text(self) -> Text {
    match self {
      :full => "the fleet is at its capacity"
      :no_such_group => "the fleet has no such zone or status"
      :no_such_courier => "the courier isn't in the fleet"
    }
  }
}

// One of the couriers for `add_all`.
pub data Arrival<Record: Plain> { record: Record, group: Group }

// One item of a batch.
pub data Change { courier: Handle, to: Group }

// One item of a mixed batch.
pub type Step<Record: Plain> = join(Record, Group) | leave(Handle) | change(Handle, Group)

// What a step gave. A change gives nothing, which also serves to fill a new space for answers.
pub type Answer<Record: Plain> = nothing | joined(Handle) | left(Record)

// A mixed batch needs space for an answer to each of its steps.
pub data TooLittleSpace { needed: Int, given: Int }

TooLittleSpace is Shown {
  fn text(self) -> Text {
    "the batch needs space for {@needed} answers, but was given {@given}"
  }
}

// The first item of a batch that was refused, counting from 0.
pub data BadChange { position: Int, reason: Refusal }

BadChange is Shown {
  fn text(self) -> Text { "change {@position} of the batch was refused: {@reason}" }
}

// A batch is made with a chain of moves for each change, or with one counting regroup.
pub type Method = chains | regroup
pub data Outcome { method: Method, moves: Int }

pub type Fleet<Record: Plain> {
  pub readonly zones: u32,
  pub readonly statuses: u32,
  pub readonly size: Size,
  layout: Layout,
  store: Store<Record>,
  batch: Batch,
  regrouper: Regrouper,
  leavers: Marks,  // The ids of those who leave in the mixed batch that's under way.
}
  claim @zones > 0 and @statuses > 0 and @layout.group_count() == @zones * @statuses
  // Each courier has a slot in the span of the group that it was last given, and those fill the
  // spans.
  claim is_laid_out(@layout, @store) and homes(@layout, @store) == @store.directory.assignments()
  claim @size == @store.size() and @store.has_enough_slots()
  claim @batch.is_idle(@store.directory.capacity(), @layout.group_count())
  claim @regrouper.is_idle(@layout)
  claim @leavers.is_clear() and @store.directory.capacity() <= @leavers.limit()
  // A handle finds its courier until that's removed, and then it never finds anyone again.
  claim every pub method except [get] {
    @zones == old @zones and @statuses == old @statuses and every handle: Handle {
      (@has_removed(handle) or not (old self).has_removed(handle))
        and (@has_issued(handle) or not (old self).has_issued(handle))
    }
  }
  // The array keeps the slots that were set up for the capacity and the reserves.
  claim every pub method except [get] { @is_like(old self) }

// Allocates all the memory that the fleet will use. `blank` fills the empty slots, and is never
// seen.
pub fn Fleet.new(setup: Setup, blank: Record) -> Fleet<Record> fails SetupError {
  spec groups = setup.zones * setup.statuses

  claim never panics
  claim terminates
  claim succeeds
    == (setup.zones > 0
      and setup.statuses > 0
      and setup.capacity >= 0
      and setup.reserve >= 0
      and max(groups, groups * setup.reserve + setup.capacity) < 1 << 32)
  claim (fails :no_groups) == (min(setup.zones, setup.statuses) <= 0)
  claim (fails :negative_size)
    == (min(setup.zones, setup.statuses) > 0 and min(setup.capacity, setup.reserve) < 0)
  claim if succeeds {
    result.zones == setup.zones
      and result.statuses == setup.statuses
      and result.size == 0
      and result.room() == setup.capacity
      and every handle: Handle { not result.has_issued(handle) }
  }

  claim if succeeds { result.layout.is_as_new() }

  if setup.zones < 1 or setup.statuses < 1 { fail :no_groups }
  if setup.capacity < 0 or setup.reserve < 0 { fail :negative_size }
  group_count = u32.of(i128(setup.zones) * setup.statuses) else fail :too_large
  slot_count = u32.of(i128(group_count) * setup.reserve + setup.capacity) else fail :too_large

  boundaries = Layout.new(group_count, slot_count)
  Fleet {
    zones: u32(setup.zones),
    statuses: u32(setup.statuses),
    size: 0,
    layout: boundaries,
    store: Store.new(u32(setup.capacity), group_count, slot_count, blank),
    batch: Batch.new(u32(setup.capacity), boundaries),
    regrouper: Regrouper.new(group_count, slot_count),
    leavers: Marks.new(setup.capacity),
  }
}

// Returns the couriers of one group, in no particular order. The slice is a part of the array, and
// not a copy. This starts to load it for a scan, so use `count` if you only want its size.
pub fn Fleet.members(self, group: Group) -> [Courier<Record>] fails Refusal {
  claim never allocates
  claim never panics
  claim terminates
  claim if @has_group(group) { succeeds } else { fails :no_such_group }

  // The slice has each of the group's couriers once, with the record that its handle finds.
  claim if succeeds {
    result.all_distinct(courier => courier.handle)
      and (every courier in result {
        @group_of(courier.handle) == group and identical(@get(courier.handle), some(courier.record))
      })
      and every handle: Handle {
        @group_of(handle) != group or result.any(courier => courier.handle == handle)
      }
  }

  claim if succeeds { result.size == @count(group) }

  number = @number_of(group)
  proof fills_span(@layout, @store, number)
  found = @layout.span(number).slice_of(@store.slots)

  // Small couriers share cache lines, so every third one is enough to ask for them all.
  if @size > cached_couriers {
    for at in 0..min(found.size, scan_lookahead) by 3 { found.prefetch(at) }
  }

  found
}

// Returns how many couriers are in a group, without loading any of them.
pub fn Fleet.count(self, group: Group) -> Int fails Refusal {
  claim never allocates
  claim never panics
  claim terminates
  claim if @has_group(group) { succeeds } else { fails :no_such_group }
  claim if succeeds { result == @layout.size_of(number_for(group, @statuses)) }

  @layout.group_size(@number_of(group))
}

// Returns the record itself, so "if edit fleet.get(handle) is some(record)" can change it in place.
// Returns none if the courier has been removed.
pub fn Fleet.get(self, handle: Handle) -> edit Record? {
  slot = try @store.find(handle)
  @store.slots[slot].record
}

pub fn Fleet.has(self, handle: Handle) -> Bool {
  // These cover `get` too, which can't have claims of its own.
  claim never allocates
  claim never panics
  claim terminates
  claim result == (@get(handle) is not none) and result == (@store.record_of(handle) is not none)

  @get(handle) is not none
}

// Returns none if the courier has been removed.
pub fn Fleet.group_of(self, handle: Handle) -> Group? {
  claim never allocates
  claim never panics
  claim terminates
  claim (result is not none) == @has(handle)
  claim if result is some(group) { @has_group(group) }
  claim result == group_for(@store.number_of(handle), @statuses)

  _ = try @store.find(handle)
  number = @store.group_of(handle)
  Group { zone: number / @statuses, status: number % @statuses }
}

// Adds a courier, and returns a handle that this fleet has never returned before.
pub fn Fleet.add(edit self, record: Record, group: Group) -> Handle fails Refusal {
  claim never allocates
  claim never panics
  claim terminates
  claim (fails :no_such_group) == not @has_group(group)
  claim fails == (not @has_group(group) or (old self).room() == 0)
  claim never fails :no_such_courier
  claim if fails { identical(self, old self) }
  claim if succeeds {
    @has_added(old self, result, Arrival { record, group })
      and @size == old @size + 1
      and @room() == (old self).room() - 1
      and every other: Handle { other == result or @keeps(old self, other) }
  }

  number = @number_of(group)
  if @store.directory.room() == 0 { fail :full }
  handle = chain.admit(edit @layout, edit @store, record, number)
  @size += 1
  proof @finds_records()
  handle
}

// Removes a courier and returns its record, or returns none if it had already been removed.
pub fn Fleet.remove(edit self, handle: Handle) -> Record? {
  claim never allocates
  claim never panics
  claim terminates
  claim @get(handle) is none
  claim identical(result, (old self).get(handle))
  claim if result is none { identical(self, old self) }
  claim if result is not none {
    @has_removed(handle)
      and @size == old @size - 1
      and @room() == (old self).room() + Int(not is_last_of_id(handle))
  }

  claim every other: Handle { other == handle or @keeps(old self, other) }

  slot = try @store.find(handle)
  record = copy @store.slots[slot].record
  _ = chain.dismiss(edit @layout, edit @store, slot)
  @size -= 1

  record
}

// Puts a courier in another group, and returns how many records changed slots. That's at most the
// courier itself, and one record for each boundary between the two groups.
pub fn Fleet.move(edit self, handle: Handle, group: Group) -> ignorable Int fails Refusal {
  claim never allocates
  claim never panics
  claim terminates
  claim match (old self).refusal_of(Change { courier: handle, to: group }) {
    some(reason) => fails given and given == reason
    none => succeeds
  }

  claim if fails { identical(self, old self) }
  claim @keeps_records(old self)
  claim if succeeds { @group_of(handle) == group }
  claim every other: Handle { other == handle or @keeps(old self, other) }
  claim if succeeds and (old self).group_of(handle) is some(from) {
    result == @moves_since(old self)
      and result <= @boundaries_between(from, group) + Int(@store.has_moved(old @store, handle))
  }

  claim if (old self).group_of(handle) == group { identical(self, old self) }

  to = @number_of(group)
  slot = @store.find(handle) else fail :no_such_courier
  from = @store.group_of(handle)
  if from == to { return 0 }
  @store.set_group(handle, to)
  moves = chain.transfer(edit @layout, edit @store, slot, from, to)
  prove homes(@layout, @store) == @store.directory.assignments()
  proof @finds_records()
  moves
}

// Makes a batch of changes, or none of them if any is refused. If a courier is named more than
// once, its last change counts. The batch is regrouped only if that's estimated to take fewer
// moves.
pub fn Fleet.apply(edit self, changes: [Change]) -> ignorable Outcome fails BadChange {
  claim never allocates
  claim never panics
  claim terminates
  claim never uses Regrouper.run except [carry_out]
  claim if succeeds { carry_out returned result }
  claim succeeds == changes.all(change => (old self).refusal_of(change) is none)
  claim if fails bad {
    (old self).is_first_refused(changes, bad) and identical(self, old self)
  }

  claim @keeps_records(old self)
  claim if succeeds {
    every handle: Handle {
      @group_of(handle) == (last_given(changes, handle) else (old self).group_of(handle))
    }
  }

  claim if succeeds and result.method is :regroup { result.moves == @moves_since(old self) }

  @check_changes(changes)
  stage(changes, @statuses, edit @batch, @layout, edit @store)
  outcome = carry_out(edit @batch, edit @regrouper, edit @layout, edit @store)

  outcome
}

// Adds a batch of couriers, or none of them if any is refused. Their handles are in their groups'
// slices. If many go to the same part of the array, this takes far fewer moves than `add` would.
pub fn Fleet.add_all(edit self, arrivals: [Arrival<Record>]) -> ignorable Outcome fails BadChange {
  claim never allocates
  claim never panics
  claim terminates
  claim never uses Regrouper.run except [carry_out]
  claim if succeeds { carry_out returned result }
  claim succeeds
    == (arrivals.size <= (old self).room() and arrivals.all(each => @has_group(each.group)))
  claim if fails { identical(self, old self) }
  claim if fails bad { (old self).is_first_turned_away(arrivals, bad) }
  claim if succeeds {
    @size == old @size + arrivals.size
      and @room() == (old self).room() - arrivals.size
      and any handles: List<Handle> { @has_added_all(old self, handles, arrivals) }
  }

  @check_arrivals(arrivals)
  _handles = admit_all(arrivals, @statuses, edit @batch, edit @layout, edit @store)
  outcome = carry_out(edit @batch, edit @regrouper, edit @layout, edit @store)
  @size += arrivals.size
  proof @finds_records()

  prove @has_added_all(old self, _handles, arrivals)
  outcome
}

// Makes a mixed batch of steps, or none of them if any is refused, and puts what each step gave at
// the same position in `answers`. The result is as if the steps were made one at a time, in order,
// except that a leaver makes room for a joiner wherever the two stand.
pub fn Fleet.change_shift(
  edit self,
  steps: [Step<Record>],
  edit answers: [Answer<Record>],
) -> ignorable Outcome fails TooLittleSpace | BadChange {
  spec joins = count_joins(steps)
  spec leaves = count_leaves(steps)

  claim never allocates
  claim never panics
  claim terminates
  claim (fails TooLittleSpace(_)) == (answers.size < steps.size)
  claim succeeds
    == (answers.size >= steps.size
      and (old self).accepts_first(steps, steps.size)
      and joins <= (old self).room() + room_made(steps))
  claim if fails BadChange(bad) { (old self).is_refused_at(steps, bad) }
  claim if fails {
    identical(self, old self) and identical(answers, old answers)
  }

  claim if succeeds {
    @has_made_steps(old self, steps, answers)
      and identical(answers[steps.size..], (old answers)[steps.size..])
      and @size == old @size + joins - leaves
      and @room() == (old self).room() + room_made(steps) - joins
  }

  // There's one choice of method, which is made as it is for any other batch.
  claim never uses Regrouper.run except [carry_out]
  claim carry_out.calls.size <= 1
  claim if succeeds {
    last carry_out returned chosen
      and result.method == chosen.method
      and chosen.moves <= result.moves <= chosen.moves + leaves
  }

  claim if succeeds and leaves == steps.size { result.moves <= leaves }
  claim if succeeds and result.method is :regroup { result.moves <= leaves + @size }

  if answers.size < steps.size {
    fail TooLittleSpace { needed: steps.size, given: answers.size }
  }

  spans = check_steps(steps, @zones, @statuses, @store, edit @leavers)

  // The leavers go first, to make room. The joiners' trips go last, since joiners often take the
  // places of those who change groups, and their chains are shorter once those have gone.
  (left, closed_up) = dismiss_leavers(steps, spans.leaves, edit answers, edit @layout, edit @store)
  stage_changes(steps, spans.changes, edit answers, @statuses, edit @batch, @layout, edit @store)
  joined = admit_joiners(
    steps,
    spans.joins,
    edit answers,
    @statuses,
    edit @batch,
    edit @layout,
    edit @store,
  )
  outcome = carry_out(edit @batch, edit @regrouper, edit @layout, edit @store)
  @size += joined - left
  Outcome { ..outcome, moves: closed_up + outcome.moves }
}

// Spreads the empty slots evenly between the groups again, and returns how many records changed
// slots. Chains get longer as a steady drift uses up the reserves in one part of the array, and
// this makes them short again. No courier changes groups, or is moved more than once.
pub fn Fleet.restore_reserves(edit self) -> ignorable Int {
  claim never allocates
  claim never panics
  claim terminates
  claim @keeps_records(old self) and every handle: Handle { @keeps(old self, handle) }
  claim result == @moves_since(old self)
  claim @layout.is_even()

  @batch.clear()
  _ = @regrouper.plan(@layout, @batch, @store)
  moves = @regrouper.run(@batch, edit @layout, edit @store)

  moves
}

// Takes everyone out, and returns how many that was. The fleet then goes on as a new one would,
// except that an old handle never finds anyone again, and so a retired id stays retired.
pub fn Fleet.clear(edit self) -> ignorable Int {
  claim never allocates
  claim never panics
  claim terminates
  claim succeeds and result == old @size and @size == 0
  claim every handle: Handle {
    not @has(handle) and @has_removed(handle) == (old self).has_issued(handle)
  }

  claim @room() == (old self).room() + (old self).room_held()
  claim @layout.is_as_new()

  chain.dismiss_all(@layout, edit @store)
  @layout.clear()
  replace(edit @size, 0)
}

fn Group.exists(self, zones: u32, statuses: u32) -> Bool {
  0 <= @zone < zones and 0 <= @status < statuses
}

// A group's position among all the groups.
fn Group.number(self, statuses: u32) -> u32 {
  proved require is_among(self, statuses, 1 << 32)
  claim never panics
  claim result == number_for(self, statuses) and group_for(result, statuses) == self

  u32(@zone) * statuses + u32(@status)
}

// The same, for a group that may not exist.
fn Fleet.number_of(self, group: Group) -> u32 fails Refusal {
  claim never panics
  claim if @has_group(group) { succeeds } else { fails :no_such_group }
  claim if succeeds {
    result < @layout.group_count()
      and result == number_for(group, @statuses)
      and group_for(result, @statuses) == group
      and is_among(group, @statuses, @layout.group_count())
  }

  if not group.exists(@zones, @statuses) { fail :no_such_group }
  group.number(@statuses)
}
