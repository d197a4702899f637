// Compares the package with a plain list of couriers, using only what a caller can see.
import couriers { Answer, Arrival, BadChange, Change, Fleet, Group, Handle, Refusal, Setup, Step }
import random

data Member { handle: Handle, record: Int, group: Group }

// A fleet, and beside it the plain version: a list of who should be in it.
type Pair {
  setup: Setup,
  fleet: Fleet<Int>,
  members: List<Member> = [],
  removed: List<Handle> = [],
  next_record: Int = 0,
}

fn Pair.new(setup: Setup) -> Pair { Pair { setup, fleet: Fleet<Int>.new(setup, -1) } }

fn Pair.group_count(self) -> Int { @setup.zones * @setup.statuses }

fn Pair.chosen_group(self, choice: Int) -> Group {
  Group { zone: choice / @setup.statuses % @setup.zones, status: choice % @setup.statuses }
}

fn Pair.boundaries_between(self, a: Group, b: Group) -> Int {
  ((a.zone - b.zone) * @setup.statuses + a.status - b.status).abs()
}

fn Pair.add(edit self, choice: Int) {
  group = @chosen_group(choice)
  if @members.size == @setup.capacity {
    expect @fleet.add(0, group) fails :full
    return
  }

  handle = @fleet.add(@next_record, group)
  @members.push(Member { handle, record: @next_record, group })
  @next_record += 1
}

fn Pair.add_all(edit self, choices: [Int]) {
  arrivals = List.filled_by(choices.size, at => {
    Arrival { record: @next_record + at, group: @chosen_group(choices[at]) }
  })

  room = @setup.capacity - @members.size
  if arrivals.size > room {
    expect @fleet.add_all(arrivals) fails BadChange { position: room, reason: :full }
    return
  }

  @fleet.add_all(arrivals)
  for arrival in arrivals {
    found = @fleet.members(arrival.group).first_where(courier => courier.record == arrival.record)
    handle = found?.handle else panic("a new courier isn't in its group's slice")
    @members.push(Member { handle, record: arrival.record, group: arrival.group })
  }

  @next_record += arrivals.size
}

fn Pair.remove(edit self, who: Int) {
  if @members.is_empty() { return }
  member = @members.swap_remove(who % @members.size)
  expect @fleet.remove(member.handle) == member.record
  @removed.push(member.handle)
}

fn Pair.move(edit self, who: Int, choice: Int) {
  if @members.is_empty() { return }
  at = who % @members.size
  group = @chosen_group(choice)
  moves = @fleet.move(@members[at].handle, group)
  expect moves <= @boundaries_between(@members[at].group, group) + 1
  @members[at].group = group
}

// The plain list takes the changes one at a time.
fn Pair.apply(edit self, picks: [(Int, Int)]) {
  if @members.is_empty() { return }
  var changes = List<Change>()
  for (who, choice) in picks {
    at = who % @members.size
    @members[at].group = @chosen_group(choice)
    changes.push(Change { courier: @members[at].handle, to: @chosen_group(choice) })
  }

  outcome = @fleet.apply(changes)
  if outcome.method is :regroup { expect outcome.moves <= @members.size }
}

fn Pair.restore_reserves(edit self) { expect @fleet.restore_reserves() <= @members.size }

fn Pair.clear(edit self) {
  expect @fleet.clear() == @members.size
  @removed.extend(@members.map(member => member.handle))
  @members.clear()
}

fn Pair.edit_record(edit self, who: Int) {
  if @members.is_empty() { return }
  at = who % @members.size
  edit record = @fleet.get(@members[at].handle) else panic("a member's handle finds nobody")
  record = @next_record
  @members[at].record = @next_record
  @next_record += 1
}

// Some of these would be a real group's number, if their zone and status weren't checked apart.
fn Pair.missing_group(self, choice: Int) -> Group {
  real = @chosen_group(choice / 5)
  match choice % 5 {
    0 => Group { ..real, zone: @setup.zones }
    1 => Group { ..real, status: @setup.statuses }
    2 => Group { ..real, zone: -1 }
    3 => Group { ..real, status: -1 }
    else => Group { ..real, zone: real.zone + (1 << 32) }
  }
}

// Each slice's handles, in their order, which a refused call mustn't disturb.
fn Pair.slices(self) -> List<List<Handle>> {
  List.filled_by(@group_count(), number => {
    @fleet.members(@chosen_group(number)).map(courier => courier.handle)
  })
}

// Puts a bad change among good ones, and then repeats it, since the first has to be reported.
fn Pair.expect_bad_change(edit self, picks: [(Int, Int)], bad: Change, reason: Refusal) {
  var changes = picks.filter_map(((who, choice)) => {
    member = try @members.get(who % max(@members.size, 1))
    Change { courier: member.handle, to: @chosen_group(choice) }
  })

  position = changes.size / 2
  changes.insert(position, bad)
  expect @fleet.apply(changes) fails BadChange { position, reason }
  expect @fleet.apply(changes + [bad]) fails BadChange { position, reason }
}

fn Pair.use_removed(edit self, who: Int, picks: [(Int, Int)]) {
  if @removed.is_empty() { return }
  (handle, group, before) = (@removed[who % @removed.size], @chosen_group(who), @slices())
  expect @fleet.remove(handle) is none
  expect @fleet.move(handle, group) fails :no_such_courier
  @expect_bad_change(picks, Change { courier: handle, to: group }, :no_such_courier)
  expect @slices() == before
}

fn Pair.use_missing_group(edit self, choice: Int, picks: [(Int, Int)]) {
  (group, before) = (@missing_group(choice), @slices())
  expect @fleet.members(group) fails :no_such_group
  expect @fleet.count(group) fails :no_such_group
  expect @fleet.add(0, group) fails :no_such_group

  good = picks.first_items(@setup.capacity - @members.size)
  arrivals = good.map(pick => Arrival { record: 0, group: @chosen_group(pick.1) })
  refusal = BadChange { position: good.size, reason: :no_such_group }
  expect @fleet.add_all(arrivals + [Arrival { record: 0, group }]) fails refusal

  if not @members.is_empty() {
    courier = @members[choice % @members.size].handle
    expect @fleet.move(courier, group) fails :no_such_group
    @expect_bad_change(picks, Change { courier, to: group }, :no_such_group)
  }

  expect @slices() == before
}

// What a step of a mixed batch is made from. Two picks may name one courier.
type Pick =
  | join(u8)
  | leave(u8)
  | change(u8, u8)
  | join_missing_group(u8)
  | change_to_missing_group(u8, u8)
  | leave_removed(u8)

fn Pair.step_for(self, pick: Pick, record: Int) -> Step<Int>? {
  handles = @members.map(member => member.handle)
  match pick {
    :join(choice) => :join(record, @chosen_group(choice))
    :leave(who) => :leave(try one_of(handles, who))
    :change(who, choice) => :change(try one_of(handles, who), @chosen_group(choice))
    :join_missing_group(choice) => :join(record, @missing_group(choice))
    :change_to_missing_group(who, choice) => {
      :change(try one_of(handles + @removed, who), @missing_group(choice))
    }
    :leave_removed(who) => :leave(try one_of(@removed, who))
  }
}

fn one_of(handles: [Handle], who: Int) -> Handle? { handles.get(who % max(handles.size, 1)) }

fn Pair.has_group(self, group: Group) -> Bool {
  0 <= group.zone < @setup.zones and 0 <= group.status < @setup.statuses
}

fn Pair.refusal_of(self, steps: [Step<Int>]) -> BadChange? {
  var staying = @members.map(member => member.handle), joins = List<Int>()
  for position, step in steps {
    if step is :join(_, group) | :change(_, group) and not @has_group(group) {
      return BadChange { position, reason: :no_such_group }
    }

    if step is :leave(handle) | :change(handle, _) and not staying.has(handle) {
      return BadChange { position, reason: :no_such_courier }
    }

    if step is :leave(handle) { staying.retain(other => other != handle) }
    if step is :join(_, _) { joins.push(position) }
  }

  BadChange { position: try joins.get(@setup.capacity - staying.size), reason: :full }
}

// The plain list takes the steps one at a time. If the batch is refused, it's tried again without
// the step that was blamed, so that one list of picks meets several refusals and then succeeds.
fn Pair.change_shift(edit self, picks: [Pick]) {
  var steps = List<Step<Int>>()
  for pick in picks {
    if @step_for(pick, @next_record) is some(step) { steps.push(step) }
    @next_record += 1
  }

  stale = List<Answer<Int>>.filled(steps.size, :left(-1))
  var answers = copy stale
  before = @slices()
  while @refusal_of(steps) is some(refusal) {
    expect @fleet.change_shift(steps, edit answers) fails BadChange(given) and given == refusal
    expect @slices() == before and answers == stale
    _ = steps.remove(refusal.position)
  }

  outcome = @fleet.change_shift(steps, edit answers)
  for position, step in steps { @take_step(step, answers[position]) }
  expect answers[steps.size..] == stale[steps.size..]

  leaves = steps.count(step => step is :leave(_))
  if leaves == steps.size { expect outcome.moves <= leaves }
  if outcome.method is :regroup { expect outcome.moves <= leaves + @members.size }
}

fn Pair.take_step(edit self, step: Step<Int>, answer: Answer<Int>) {
  match step {
    :join(record, group) => {
      :joined(handle) = answer else panic("a join gave no handle")
      expect not @removed.has(handle) and @members.all(member => member.handle != handle)
      @members.push(Member { handle, record, group })
    }
    :leave(handle) => {
      expect answer == :left(@members.swap_remove(@position_of(handle)).record)
      @removed.push(handle)
    }
    :change(handle, group) => {
      expect answer is :nothing
      @members[@position_of(handle)].group = group
    }
  }
}

fn Pair.position_of(self, handle: Handle) -> Int {
  @members.find_where(member => member.handle == handle) else panic("a step wasn't refused")
}

fn Pair.expect_agreement(self) {
  expect @fleet.size == @members.size
  for number in 0..@group_count() {
    group = @chosen_group(number)
    found = @fleet.members(group).map(courier => (courier.record, courier.handle))
    expect @fleet.count(group) == found.size
    wanted = @members.filter(member => member.group == group).map(m => (m.record, m.handle))
    expect found.sorted_by(pair => pair.0) == wanted.sorted_by(pair => pair.0)
  }

  for member in @members {
    expect @fleet.get(member.handle) == member.record
    expect @fleet.group_of(member.handle) == member.group
  }

  for handle in @removed {
    expect @fleet.get(handle) is none and @fleet.group_of(handle) is none
    expect not @fleet.has(handle)
  }
}

// What a caller does next. The numbers choose a courier or a group.
type Action =
  | add(u8)
  | add_all(List<u8>)
  | remove(u8)
  | move(u8, u8)
  | batch(List<(u8, u8)>)
  | mixed_batch(List<Pick>)
  | restore_reserves
  | clear
  | edit_record(u8)
  | use_removed(u8, List<(u8, u8)>)
  | use_missing_group(u8, List<(u8, u8)>)

fn widened(picks: [(u8, u8)]) -> List<(Int, Int)> {
  picks.map(((who, group)) => (Int(who), Int(group)))
}

type Few = Int where 1 <= it <= 4
type Capacity = Int where 0 <= it <= 12
type Reserve = Int where 0 <= it <= 2

test "any actions leave a small fleet in agreement with a plain list" (
  zones: Few,
  statuses: Few,
  capacity: Capacity,
  reserve: Reserve,
  actions: List<Action>,
) {
  var pair = Pair.new(Setup { zones, statuses, capacity, reserve })
  for action in actions {
    match action {
      :add(group) => pair.add(group)
      :add_all(groups) => pair.add_all(groups.map(group => Int(group)))
      :remove(who) => pair.remove(who)
      :move(who, group) => pair.move(who, group)
      :batch(picks) => pair.apply(widened(picks))
      :mixed_batch(picks) => pair.change_shift(picks)
      :restore_reserves => pair.restore_reserves()
      :clear => pair.clear()
      :edit_record(who) => pair.edit_record(who)
      :use_removed(who, picks) => pair.use_removed(who, widened(picks))
      :use_missing_group(group, picks) => pair.use_missing_group(group, widened(picks))
    }

    pair.expect_agreement()
  }
}

// Generated lists of steps are short, so they seldom fill a fleet or use up its reserves.
test "a long run leaves a crowded fleet in agreement with a plain list" {
  var rng = random.new(each(1, 2, 3))
  var pair = Pair.new(Setup { zones: 5, statuses: 3, capacity: 150, reserve: each(0, 1, 5) })
  for _ in 0..50 { pair.add(rng.below(15)) }
  pair.add_all(List.filled_by(100, _ => rng.below(4) * rng.below(5)))
  for round in 0..300 {
    // The groups in demand change every so often, which drains some gaps and swells others.
    first = round / 50 * 4
    spread = if round / 50 % 2 == 0 { 2 } else { 15 }
    match rng.below(6) {
      0 => pair.add(first + rng.below(spread))
      1 => pair.remove(rng.below(150))
      2 => {
        size = 1 << rng.below(9)
        pair.apply(List.filled_by(size, _ => (rng.below(150), first + rng.below(spread))))
      }
      else => pair.move(rng.below(150), first + rng.below(spread))
    }

    picks = List.filled_by(rng.below(8), _ => (rng.below(150), rng.below(15)))
    match round % 3 {
      0 => pair.edit_record(rng.below(150))
      1 => pair.use_removed(rng.below(150), picks)
      else => pair.use_missing_group(rng.below(150), picks)
    }

    if round % 70 == 69 { pair.restore_reserves() }
    pair.expect_agreement()
  }
}

test "many shift changes leave a crowded fleet in agreement with a plain list" {
  var rng = random.new(each(1, 2))
  var pair = Pair.new(Setup { zones: 5, statuses: 3, capacity: 100, reserve: each(0, 1, 5) })
  for round in 0..40 {
    spread = if round % 3 == 0 { 2 } else { 15 }
    pair.change_shift(List<Pick>.filled_by(1 << rng.below(9), _ => {
      (who, choice) = (u8(rng.below(256)), u8(round + rng.below(spread)))
      match rng.below(40) {
        0 => :leave_removed(who)
        1 => :join_missing_group(who)
        2 => :change_to_missing_group(who, choice)
        3..=14 => :join(choice)
        15..=26 => :leave(who)
        else => :change(who, choice)
      }
    }))

    pair.expect_agreement()
  }
}

test "a crowded fleet that's emptied each night stays in agreement with a plain list" {
  var rng = random.new(1)
  var pair = Pair.new(Setup { zones: 5, statuses: 3, capacity: 150, reserve: each(0, 5) })
  for crowd in [150, 70, 1, 150, 129, 150] {
    pair.add_all(List.filled_by(crowd, _ => rng.below(4) * rng.below(5)))
    pair.add(rng.below(15))
    pair.use_removed(rng.below(1000), [])
    for _ in 0..rng.below(40) { pair.remove(rng.below(150)) }
    pair.expect_agreement()

    pair.clear()
    pair.expect_agreement()
  }
}
