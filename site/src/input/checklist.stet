// Reads a regional checklist, which has a name in each line's first cell.
import ./names { Key, read_name }
import ./sheet { Problem, open_quote, read_sheet }

// Returns each name once, in the form in which it first came.
pub fn read_checklist(text: Str) -> List<Text> fails Problem {
  var names = Map<Key, Text>()
  for line in read_sheet(text).lines {
    // Two names that were joined would be found by the first, and the second would be lost unseen.
    if line.cells[0].has('\n') { fail line.problem(open_quote) }
    name = read_name(line.cells[0]) else continue
    _ = names.get_or_insert(name.key(), name.latin)
  }

  names.values()
}
