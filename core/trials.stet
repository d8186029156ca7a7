// Tries other records in some of a row's cells.
import ./catalog { Catalog }
import ./layout { Group, ties_among }
import ./names { fold }
import ./solver { Candidates, Tie }

// `tried` has positions in `cells`.
pub type Trial { cells: List<Candidates>, ties: List<Tie>, tried: List<Size> }

// `texts` has the row's text in each of the group's columns, and `tried` has positions in that. Any
// other cell that names no record is taken as blank.
pub fn Trial.new(catalog: Catalog, group: Group, texts: [Str], tried: [Size]) -> Trial {
  var members = List<Size>(), cells = List<Candidates>(), positions = List<Size>()
  for member, placed in group.columns {
    if tried.has(member) {
      positions.push(cells.size)
      cells.push(Frozen.of(Set()))
    } else {
      name = fold(texts[member])
      ids = catalog.named(placed.column.collection, name)
      if name.is_empty() or ids.is_empty() { continue }
      cells.push(ids)
    }

    members.push(member)
  }

  Trial { cells, ties: ties_among(group.ties, members), tried: positions }
}

// Gives each tried cell these candidates, and returns those that fit the first.
pub fn Trial.fitting(self, ids: Candidates) -> Candidates {
  var cells = copy @cells
  for at in @tried { cells[at] = ids }
  solver.fitting(cells, @ties)[@tried[0]]
}
