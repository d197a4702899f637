test "the next mark is the least one that isn't behind" (slots: List<u8>) {
  var marks = Marks.new(256)
  for slot in slots { marks.add(slot) }
  for from in 0..=256 {
    expect marks.first_from(from) == slots.filter(slot => slot >= from).map(s => Int(s)).min()
  }

  marks.clear()
  expect marks.first_from(0) is none
}

test "a window has the marks of 64 numbers in a row" (numbers: List<u8>, cleared: u8) {
  var marks = Marks.new(256)
  for number in numbers { marks.add(number) }
  marks.set(cleared, false)
  for first in -70..270 by 7 {
    var wanted: u64 = 0
    for number in numbers {
      if number != cleared and 0 <= number - first < 64 { wanted |= u64(1) << (number - first) }
    }

    expect marks.window(first) == wanted
  }
}
