// Lemmas about how many numbers are marked.
part of marks

pub proof fn Marks.has_a_marked_word(self) {
  require @count() > 0
  claim any block in 0..@limit() / 64 { @word(block) != 0 }
}

pub proof fn Marks.count_after(self, earlier: Marks, number: Int, is_marked: Bool) {
  require 0 <= number < @limit() and @follows(earlier, number, is_marked)
  claim @count() == earlier.count() - Int(earlier.is_marked(number)) + Int(is_marked)

  count_differs_at(range_list(0, @limit()), number, n => @is_marked(n), n => earlier.is_marked(n))
}

pub proof fn Marks.count_of_first(self, count: Int) {
  require 0 <= count <= @limit()
  require every number in 0..@limit() { @is_marked(number) == (number < count) }
  claim @count() == count

  prove every end in 0..=@limit() {
    range_list(0, end).count(number => @is_marked(number)) == min(end, count)
  }
}

// There's only one clear set of each size, so clearing the marks that were added undoes them.
pub proof fn Marks.is_the_clear_set(self, other: Marks) {
  require @is_clear() and other.is_clear() and @limit() == other.limit()
  claim identical(self, other)

  prove every block, word in @words { word == 0 and other.words[block] == 0 } by {
    // A word that isn't 0 would have a lowest bit, and so a mark.
    prove not @is_marked(64 * block + word.trailing_zeros())

    // The same goes for the other set.
    prove not other.is_marked(64 * block + other.words[block].trailing_zeros())
  }
}

// A count can skip the unmarked numbers in done..next, and go on from there.
pub proof fn Marks.counts_on(self, first: Int, done: Int, next: Int, end: Int) {
  require first <= done <= next <= end and every number in done..next { not @is_marked(number) }
  decreases end - done
  claim @count_in(first, end) == @count_in(first, done) + @count_in(next, end)

  if done < end { @counts_on(first, done, min(next, end - 1), end - 1) }
}

proof fn Marks.counts_bits(self, first: Int, end: Int) {
  spec word = @words[first / 64] >> (first % 64)

  require 0 <= first < end <= min(first / 64 * 64 + 64, @limit())
  decreases end - first

  claim @count_in(first, end) == lowest_bits(word, end - first).count_ones()

  if first + 1 < end {
    @counts_bits(first, end - 1)
    counts_one_more(word, end - 1 - first)
  }
}

proof fn counts_one_more(word: u64, count: Int) {
  require 1 <= count < 64
  claim lowest_bits(word, count + 1).count_ones()
    == lowest_bits(word, count).count_ones() + Int(has_bit(word, count))
}
