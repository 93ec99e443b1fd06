// Returns the positions in a list of this size, to map or to filter.
pub fn positions(count: Size) -> List<Size> {
  claim result == range_list(0, count)

  List.filled_by(count, i => i)
}
