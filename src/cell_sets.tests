test "listing gives each member once and in order, and emptying leaves none" (added: List<u8>) {
  var set = CellSet.new(256)
  for _ in 0..2 {
    for index in added { set.add(index) }
    expect set.members() == Set.of(added.map(Size)).keys().sorted()
    set.reset_to([])
    expect set.members().is_empty()
  }
}

test "listing gives each member once and in order, after any reset" (added: List<u8>) {
  var set = CellSet.new(256)
  for _ in 0..2 {
    set.reset_to(added.map(Size))
    expect set.members() == Set.of(added.map(Size)).keys().sorted()
    set.reset_to([7])
    expect set.members() == [7]
  }
}
