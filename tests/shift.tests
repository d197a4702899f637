// Examples of mixed batches, using only what a caller can see.
import couriers { Answer, BadChange, Fleet, Group, Handle, Outcome, Setup, Step, TooLittleSpace }

fn group(zone: Int, status: Int) -> Group { Group { zone, status } }

// Ann has record 10 in (0,0), and Bo has record 20 in (1,1).
type Office { fleet: Fleet<Int>, ann: Handle, bo: Handle, answers: List<Answer<Int>> }

fn Office.new(capacity: Int, reserve: Int = 4, space: Size = 100) -> Office {
  answers = List<Answer<Int>>.filled(space, :nothing)
  var fleet = Fleet<Int>.new(Setup { zones: 2, statuses: 2, capacity, reserve }, -1)
  ann = fleet.add(10, group(0, 0))
  bo = fleet.add(20, group(1, 1))
  Office { fleet, ann, bo, answers }
}

fn Office.run(edit self, steps: [Step<Int>]) -> ignorable Outcome {
  @fleet.change_shift(steps, edit @answers)
}

fn Office.finds(self, handle: Handle, record: Int, home: Group) -> Bool {
  @fleet.get(handle) == record and @fleet.group_of(handle) == home
}

fn Office.is_as_it_began(self) -> Bool {
  @finds(@ann, 10, group(0, 0))
    and @finds(@bo, 20, group(1, 1))
    and @fleet.size == 2
    and @answers.all(answer => answer is :nothing)
}

test "a courier who left at an earlier step isn't in the fleet" {
  var office = Office.new(capacity: 5)
  (ann, bo) = (office.ann, office.bo)
  expect office.run([:leave(ann), :change(bo, group(1, 0)), :leave(ann)]) fails BadChange {
    position: 2,
    reason: :no_such_courier,
  }

  expect office.run([:leave(ann), :change(ann, group(0, 1))]) fails BadChange {
    position: 1,
    reason: :no_such_courier,
  }

  expect office.run([:leave(ann), :change(ann, group(0, 2))]) fails BadChange {
    position: 1,
    reason: :no_such_group,
  }

  expect office.is_as_it_began()

  // One who's changed and then leaves makes no trip.
  expect office.run([:change(ann, group(1, 1)), :leave(ann)]).moves == 0
  expect office.answers[..2] == [:nothing, :left(10)] and office.fleet.size == 1
  expect office.fleet.members(group(1, 1)).map(courier => courier.handle) == [bo]
}

test "a mixed batch that ends where it began moves nothing" {
  var office = Office.new(capacity: 2)
  expect office.run([]) == Outcome { method: :chains, moves: 0 }

  ann = office.ann
  steps = List<Step<Int>>.filled_by(100, at => :change(ann, group(1 - at % 2, 1 - at % 2)))
  expect office.run(steps) == Outcome { method: :chains, moves: 0 }
  expect office.is_as_it_began()
}

test "closing up behind a leaver is a move" {
  var office = Office.new(capacity: 5)
  for record in 11..14 { _ = office.fleet.add(record, group(0, 0)) }
  middle = copy office.fleet.members(group(0, 0))[1]
  expect office.run([:leave(middle.handle)]) == Outcome { method: :chains, moves: 1 }
  expect office.answers[0] == :left(middle.record)
}

test "a space that's used again has this batch's answers, and keeps any beyond them" {
  var office = Office.new(capacity: 2, space: 3)
  office.answers.fill(:left(7))
  office.run([:change(office.bo, group(0, 1)), :leave(office.ann)])
  expect office.answers == [:nothing, :left(10), :left(7)]
}

test "a change needs space for its answer too" {
  var office = Office.new(capacity: 2, space: 1)
  refusal = TooLittleSpace { needed: 2, given: 1 }
  expect office.run([:leave(office.ann), :change(office.bo, group(0, 1))]) fails TooLittleSpace(
    given
  ) and given == refusal
  expect office.is_as_it_began()
  expect "{refusal}" == "the batch needs space for 2 answers, but was given 1"
}
