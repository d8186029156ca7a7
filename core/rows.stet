// Reads the cells that one row has in one group of linked columns.
import ./catalog { Catalog }
import ./layout { Group, PlacedColumn, ties_among }
import ./names { fold }
import ./solver { Candidates }
import ./solver

// A cell is `open` if it has a name that couldn't be resolved.
pub type Cell = blank | key(Text) | open

// There's a cell for each of the group's columns.
pub data Outcome { cells: List<Cell> }

// A cell that isn't blank. `member` is its column's position in the group.
data Filled { member: Size, name: Text, candidates: Candidates }

// `texts` has what was typed in each of the group's columns.
pub fn read_row(catalog: Catalog, group: Group, texts: [Str]) -> Outcome {
  var filled = List<Filled>(), cells = List.filled(texts.size, Cell.blank)
  for member, name in texts {
    folded = fold(name)
    if folded.is_empty() { continue }
    candidates = catalog.named(group.columns[member].column.collection, folded)
    filled.push(Filled { member, name, candidates })
    cells[member] = :open
  }

  // A link to a blank cell asks nothing of the other end.
  ties = ties_among(group.ties, filled.map(cell => cell.member))
  fitting = solver.fitting(filled.map(cell => cell.candidates), ties)
  for at, ids in fitting {
    if solver.only(ids) is some(id) { cells[filled[at].member] = :key(catalog.record(id).key) }
  }

  Outcome { cells }
}
