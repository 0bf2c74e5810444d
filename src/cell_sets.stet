// A set of a grid's cells, by index. Adding one takes constant time, and emptying the set takes
// time for its members alone, however large the grid is.

pub type CellSet { members: List<Size>, is_member: List<Bool> }

pub fn CellSet.new(cell_count: Size) -> CellSet {
  CellSet { members: [], is_member: List.filled(cell_count, false) }
}

pub fn CellSet.add(edit self, index: Size) {
  if @is_member[index] { return }
  @is_member[index] = true
  @members.push(index)
}

// Empties the set, and returns what it held in ascending order.
pub fn CellSet.drain(edit self) -> List<Size> {
  var members = replace(edit @members, [])
  for index in members { @is_member[index] = false }
  members.sort_by_int(index => index)
  members
}
