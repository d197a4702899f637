// Examples of mixed batches, using only what a caller can see.
import couriers { Answer, Arrival, BadChange, Fleet, Group, Handle, Outcome, Step, TooLittleSpace }

import ./helpers/fleets { group, new_fleet }

// Ann has record 10 in (0,0), and Bo has record 20 in (1,1).
type Office { fleet: Fleet<Int>, ann: Handle, bo: Handle, answers: List<Answer<Int>> }

fn Office.new(capacity: Int, reserve: Int = 4, space: Size = 100) -> Office {
  answers = List<Answer<Int>>.filled(space, :nothing)
  var fleet = new_fleet(zones: 2, statuses: 2, capacity: capacity, reserve: reserve)
  ann = fleet.add(10, group(0, 0))
  bo = fleet.add(20, group(1, 1))
  Office { fleet, ann, bo, answers }
}

fn Office.run(edit self, steps: [Step<Int>]) -> ignorable Outcome {
  @fleet.change_shift(steps, edit @answers)
}

fn Office.finds(self, handle: Handle, record: Int, home: Group) -> Bool {
  @fleet.get(handle) == record and @fleet.group_of(handle) == home
}

fn Office.is_as_it_began(self) -> Bool {
  @finds(@ann, 10, group(0, 0))
    and @finds(@bo, 20, group(1, 1))
    and @fleet.size == 2
    and @answers.all(answer => answer is :nothing)
}

fn Office.joiner(self, position: Int) -> Handle {
  :joined(handle) = @answers[position] else panic("step {position} gave no handle")
  handle
}

test "each step gets its own answer, even if records are equal" {
  var office = Office.new(capacity: 5)
  (ann, bo) = (office.ann, office.bo)
  if edit office.fleet.get(ann) is some(record) { record = 11 }
  office.run([
    :join(40, group(1, 0)),
    :leave(ann),
    :change(bo, group(0, 1)),
    :join(40, group(0, 0)),
  ])
  (first, second) = (office.joiner(0), office.joiner(3))
  expect office.answers[1] == :left(11)
  expect office.finds(first, 40, group(1, 0)) and office.finds(second, 40, group(0, 0))

  if edit office.fleet.get(first) is some(record) { record = 41 }
  expect office.fleet.get(first) == 41 and office.fleet.get(second) == 40
  expect office.finds(bo, 20, group(0, 1)) and not office.fleet.has(ann) and office.fleet.size == 3
}

test "a full fleet can be wholly replaced, with the joins first" {
  var office = Office.new(capacity: 2, reserve: 0)
  (ann, bo) = (office.ann, office.bo)
  office.run([:join(30, group(1, 1)), :join(40, group(0, 1)), :leave(bo), :leave(ann)])
  (first, second) = (office.joiner(0), office.joiner(1))
  expect office.answers[2..4] == [:left(20), :left(10)]
  expect office.finds(first, 30, group(1, 1)) and office.finds(second, 40, group(0, 1))
  expect [ann, bo].all(gone => gone != first and gone != second and not office.fleet.has(gone))
  expect office.fleet.size == 2
}

test "a leaver's change doesn't reach the joiner who takes its place" {
  var office = Office.new(capacity: 2)
  office.run([:change(office.ann, group(1, 0)), :leave(office.ann), :join(30, group(0, 1))])
  expect office.finds(office.joiner(2), 30, group(0, 1))
}

test "a mixed batch is full at the first join that doesn't fit, unless a step is bad" {
  var office = Office.new(capacity: 3)
  steps: List<Step<Int>> = [
    :join(30, group(0, 0)),
    :join(40, group(0, 0)),
    :change(office.bo, group(0, 1)),
    :join(50, group(0, 0)),
  ]

  expect office.run(steps + [:leave(office.ann)]) fails BadChange { position: 3, reason: :full }
  expect office.is_as_it_began()
  expect office.run(steps + [:change(office.ann, group(2, 0))]) fails BadChange {
    position: 4,
    reason: :no_such_group,
  }

  expect office.is_as_it_began()
}

test "a courier who left at an earlier step isn't in the fleet" {
  var office = Office.new(capacity: 5)
  (ann, bo) = (office.ann, office.bo)
  expect office.run([:leave(ann), :change(bo, group(1, 0)), :leave(ann)]) fails BadChange {
    position: 2,
    reason: :no_such_courier,
  }

  expect office.run([:leave(ann), :change(ann, group(0, 1))]) fails BadChange {
    position: 1,
    reason: :no_such_courier,
  }

  expect office.run([:leave(ann), :change(ann, group(0, 2))]) fails BadChange {
    position: 1,
    reason: :no_such_group,
  }

  expect office.is_as_it_began()

  // One who's changed and then leaves makes no trip.
  expect office.run([:change(ann, group(1, 1)), :leave(ann)]).moves == 0
  expect office.answers[..2] == [:nothing, :left(10)] and office.fleet.size == 1
  expect office.fleet.members(group(1, 1)).map(courier => courier.handle) == [bo]
}

test "a mixed batch that ends where it began moves nothing" {
  var office = Office.new(capacity: 2)
  expect office.run([]) == Outcome { method: :chains, moves: 0 }

  ann = office.ann
  steps = List<Step<Int>>.filled_by(100, at => :change(ann, group(1 - at % 2, 1 - at % 2)))
  expect office.run(steps) == Outcome { method: :chains, moves: 0 }
  expect office.is_as_it_began()
}

test "closing up behind a leaver is a move" {
  var office = Office.new(capacity: 5)
  for record in 11..14 { _ = office.fleet.add(record, group(0, 0)) }
  middle = copy office.fleet.members(group(0, 0))[1]
  expect office.run([:leave(middle.handle)]) == Outcome { method: :chains, moves: 1 }
  expect office.answers[0] == :left(middle.record)
}

test "a space that's used again has this batch's answers, and keeps any beyond them" {
  var office = Office.new(capacity: 2, space: 3)
  office.answers.fill(:left(7))
  office.run([:change(office.bo, group(0, 1)), :leave(office.ann)])
  expect office.answers == [:nothing, :left(10), :left(7)]
}

test "too little space is refused before a bad step is" {
  var office = Office.new(capacity: 5, space: 1)
  expect office.run([:join(30, group(0, 0)), :join(40, group(9, 9))]) fails TooLittleSpace { .. }
  expect office.is_as_it_began()

  office.run([:join(30, group(0, 0))])
  expect office.fleet.get(office.joiner(0)) == 30
}

test "a change needs space for its answer too" {
  var office = Office.new(capacity: 2, space: 1)
  refusal = TooLittleSpace { needed: 2, given: 1 }
  expect office.run([:leave(office.ann), :change(office.bo, group(0, 1))]) fails TooLittleSpace(
    given
  ) and given == refusal
  expect office.is_as_it_began()
  expect "{refusal}" == "the batch needs space for 2 answers, but was given 1"
}

test "many leave in the order of their groups and slices" {
  groups = List.filled_by(80, number => group(number / 4, number % 4))
  var fleet = new_fleet(zones: 20, statuses: 4, capacity: 10_000)
  fleet.add_all(List.filled_by(10_000, record => Arrival { record, group: groups[record % 80] }))
  var steps = List<Step<Int>>(), answers = List<Answer<Int>>.filled(3000, :nothing)
  for home in groups {
    for courier in fleet.members(home) { steps.push(:leave(courier.handle)) }
  }

  outcome = fleet.change_shift(steps[..3000], edit answers)
  expect outcome.method == :chains and outcome.moves <= 3000
  expect answers.sum(answer => if answer is :left(record) { record } else { 0 }) == 14_914_500
  expect fleet.size == 7000
  for home in groups {
    expect fleet.count(home) == if home.zone < 6 { 0 } else { 125 }
  }
}
