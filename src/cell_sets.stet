// A set of a grid's cells, by index. Adding one takes constant time, and emptying the set takes
// time for its members alone, however large the grid is.

// Each word has a bit for each of 64 cells. `used_words` lists the words that aren't 0.
pub type CellSet { words: List<u64>, used_words: List<Size> }
  claim every at in 0..@words.size { @words[at] == 0 or @used_words.has(at) }

  // Listing the members takes time for each listed word, so none may be listed needlessly or twice.
  claim every at in @used_words { at < @words.size and @words[at] != 0 }
  claim @used_words.size == @words.count(word => word != 0)
  claim every at in @used_words { @used_words.count_of(at) == 1 }

pub spec fn CellSet.has(self, index: Int) -> Bool {
  opaque

  is_set(@words, index)
}

spec fn is_set(words: [u64], index: Int) -> Bool {
  0 <= index < words.size * 64 and has_bit(words[index / 64], index % 64)
}

pub spec fn is_ascending(indexes: [Size]) -> Bool {
  every j in 0..indexes.size {
    every i in 0..j { indexes[i] < indexes[j] }
  }
}

pub fn CellSet.new(cell_count: Size) -> CellSet {
  claim every index: Int { not result.has(index) }

  CellSet { words: List.filled(cell_count.ceil_div(64), u64(0)), used_words: [] }
}

pub fn CellSet.add(edit self, index: Size) {
  claim every other: Int { @has(other) == (other == index or (old self).has(other)) }

  at = index / 64
  if @words[at] == 0 { @used_words.push(at) }
  @words[at] |= u64(1) << (index % 64)
}

// Returns what the set holds, in ascending order.
pub fn CellSet.members(self) -> List<Size> {
  claim every index in result { @has(index) }
  claim every index: Size {
    if @has(index) { result.has(index) }
  }

  claim is_ascending(result)

  if @used_words.is_empty() { return [] }
  var members = List<Size>(), in_order = copy @used_words
  members.reserve(@size())
  in_order.sort_by_int(at => at)
  for done, at in in_order {
    // The words are taken in order, so their members come in order too.
    invariant is_ascending(members)
    invariant every index in members { is_set(@words, index) and in_order[..done].has(index / 64) }

    // And none is left out.
    invariant every index: Size {
      if is_set(@words, index) and in_order[..done].has(index / 64) { members.has(index) }
    }

    push_members(@words[at], at, edit members)
  }

  members
}

fn CellSet.size(self) -> Size { @used_words.sum(at => @words[at].count_ones()) }

// Leaves the set with just these members.
pub fn CellSet.reset_to(edit self, members: [Size]) {
  claim every index: Int {
    @has(index) == any member in members { member == index }
  }

  @clear()
  for done, member in members {
    // Saying this spares a user's release a long search.
    invariant every index: Int {
      @has(index) == any added in members[..done] { added == index }
    }

    @add(member)
  }
}

fn CellSet.clear(edit self) {
  claim every index: Int { not @has(index) }

  for done, at in @used_words {
    invariant every other in 0..@words.size { @words[other] == 0 or @used_words[done..].has(other) }

    @words[at] = 0
  }

  @used_words.clear()
}

fn push_members(word: u64, at: Size, edit members: List<Size>) {
  claim every index in members {
    (old members).has(index) or (index / 64 == at and has_bit(word, index % 64))
  }

  claim every index in old members { members.has(index) }
  claim every index: Size {
    if index / 64 == at and has_bit(word, index % 64) { members.has(index) }
  }

  claim if is_ascending(old members)
      and (word == 0 or every index in old members { index < at * 64 }) {
    is_ascending(members)
  }

  var rest = word
  spec var next = 0
  while rest != 0 {
    invariant every bit in 0..64 { has_bit(rest, bit) == (bit >= next and has_bit(word, bit)) }

    invariant if is_ascending(old members)
        and (word == 0 or every index in old members { index < at * 64 }) {
      is_ascending(members) and (word == 0 or every index in members { index < at * 64 + next })
    }

    decreases rest

    members.push(at * 64 + rest.trailing_zeros())
    spec next = rest.trailing_zeros() + 1
    rest &= rest - 1
  }
}
