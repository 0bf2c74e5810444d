// A set of a grid's cells, by index. Adding one takes constant time, and emptying the set takes
// time for its members alone, however large the grid is.

// Each word has a bit for each of 64 cells. `used_words` lists the words that aren't 0.
pub type CellSet { words: List<u64>, used_words: List<Size> }

pub fn CellSet.new(cell_count: Size) -> CellSet {
  CellSet { words: List.filled(cell_count.ceil_div(64), u64(0)), used_words: [] }
}

pub fn CellSet.add(edit self, index: Size) {
  at = index / 64
  if @words[at] == 0 { @used_words.push(at) }
  @words[at] |= u64(1) << (index % 64)
}

// Empties the set, and returns what it held in ascending order.
pub fn CellSet.drain(edit self) -> List<Size> {
  var members = List<Size>()
  @used_words.sort_by_int(at => at)
  for at in @used_words {
    var word = replace(edit @words[at], 0)
    while word != 0 {
      members.push(at * 64 + word.trailing_zeros())
      word &= word - 1
    }
  }

  @used_words.clear()
  members
}
