// A mark for each of a grid's cells, by index. Clearing them all takes constant time.

// The cells of a block share a word of bits.
pub const block_size = 64

// A word only counts in the round that it was stamped with, and clearing begins a new round.
pub type Marks { blocks: List<Block>, round: Int = 0 }
  claim every block in @blocks { block.stamp <= @round }

type Block { word: u64 = 0, stamp: Int = 0 }

pub fn Marks.new(cell_count: Size) -> Marks {
  claim every index: Int { not result.covers(index) }

  Marks { blocks: List.filled(cell_count.ceil_div(block_size), Block {}) }
}

pub fn Marks.has(self, index: Size) -> Bool {
  claim result == @covers(index)

  ((@word_at(index / block_size) >> (index % block_size)) & 1) == 1
}

pub fn Marks.has_any_in_block(self, at: Size) -> Bool {
  claim result or every index in at * block_size..(at + 1) * block_size { not @covers(index) }

  @word_at(at) != 0
}

pub fn Marks.add(edit self, index: Size) {
  claim every other: Int {
    @covers(other) == (other == index or (old self).covers(other))
  }

  at = index / block_size
  @blocks[at] = Block { word: @word_at(at) | (u64(1) << (index % block_size)), stamp: @round }
}

pub fn Marks.clear(edit self) {
  claim every index: Int { not @covers(index) }

  @round += 1
}

fn Marks.word_at(self, at: Size) -> u64 {
  if @blocks[at].stamp == @round { @blocks[at].word } else { 0 }
}

// This is `has` for the proofs, which ask about any index.
pub spec fn Marks.covers(self, index: Int) -> Bool {
  opaque

  0 <= index < @blocks.size * 64
    and @blocks[index / 64].stamp == @round
    and has_bit(@blocks[index / 64].word, index % 64)
}
