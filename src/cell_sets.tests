test "draining gives each member once and in order, and leaves none behind" (added: List<u8>) {
  var set = CellSet.new(256)
  for _ in 0..2 {
    for index in added { set.add(index) }
    expect set.drain() == Set.of(added.map(Size)).keys().sorted()
    expect set.drain().is_empty()
  }
}

test "listing gives each member once and in order, until the set is cleared" (added: List<u8>) {
  var set = CellSet.new(256)
  for _ in 0..2 {
    for index in added { set.add(index) }
    expect set.members() == Set.of(added.map(Size)).keys().sorted()
    set.clear()
    expect set.members().is_empty()
  }
}
