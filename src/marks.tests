test "the marks are those added since the last clearing" (rounds: List<List<u8>>) {
  var marks = Marks.new(256)
  for added in rounds {
    for index in added { marks.add(index) }
    for index in 0..256 { expect marks.has(index) == added.has(u8(index)) }
    for at in 0..4 {
      expect marks.has_any_in_block(at) == added.any(index => index / 64 == at)
    }

    marks.clear()
  }
}
