// Works out which of a sheet's cells the corrections change.
import ./catalog { Catalog }
import ./corrections as correcting { Correction, Scope }
import ./layout { Group }
import ./names { fold }
import ./rows as reading

// A cell that was read as `text`, in place of what was typed.
pub data Corrected { row: Size, heading: Text, typed: Text, text: Text }

// A sheet as it's read. The corrections lie over the typed rows, which would be slow to copy.
// `used` has an item for each place in the header.
pub data Sheet { typed: [List<Text>], corrections: [Correction], used: List<Used> }

// The position of the correction that changes a column's cell, for each row. It's empty if the
// column has no corrections.
pub type Used = List<Size?>

pub fn Sheet.new(
  catalog: Catalog,
  groups: [Group],
  header: [Text],
  typed: [List<Text>],
  corrections: [Correction],
) -> Sheet {
  from typed, corrections

  var used = List.filled(header.size, List<Size?>())
  for group in groups {
    for member, column in take used_in_group(catalog, group, header, typed, corrections) {
      used[group.columns[member].place] = column
    }
  }

  Sheet { typed, corrections, used }
}

fn used_in_group(
  catalog: Catalog,
  group: Group,
  header: [Text],
  typed: [List<Text>],
  corrections: [Correction],
) -> List<Used> {
  scope = Scope.new(group, header)
  last = group.columns.map(placed => scope.last_for(placed.column.heading, corrections))
  var columns = List.filled(last.size, List<Size?>())
  if last.all(found => found.is_empty()) { return columns }

  // Sheets repeat themselves, so each way of typing a row is looked up just once.
  var known = Map<List<Str>, List<Size?>>()
  for cells in typed {
    used = known.get_or_insert_by(scope.places.map(place => cells[place][..]), () => {
      folded = scope.names(cells)
      used_in_row(catalog, group, corrections, cells, last.map(found => found.get(folded)))
    })

    for member, at in used {
      if not last[member].is_empty() { columns[member].push(at) }
    }
  }

  columns
}

// Given the last correction for each of the group's cells, keeps those that change the cell.
fn used_in_row(
  catalog: Catalog,
  group: Group,
  corrections: [Correction],
  cells: [Text],
  last: [Size?],
) -> List<Size?> {
  is_needed = last.any(at => at is not none) and not reading.can_be_right(catalog, group, cells)
  List<Size?>.filled_by(last.size, member => {
    at = try last[member]
    typed = cells[group.columns[member].place]
    if is_needed and fold(corrections[at].text) != fold(typed) { at } else { none }
  })
}

fn Sheet.new_text(self, row: Size, place: Size) -> Str? {
  if @used[place].is_empty() { return none }
  @corrections[try @used[place][row]].text
}

pub fn Sheet.text(self, row: Size, place: Size) -> Str {
  @new_text(row, place) else @typed[row][place]
}

pub spec fn Sheet.texts(self, row: Size) -> List<Text> {
  typed = @typed.get(row) else return []
  List.filled_by(typed.size, place => @correction_at(row, place)?.text else typed[place])
}

spec fn Sheet.correction_at(self, row: Int, place: Int) -> Correction? {
  some(some(at)) = (try @used.get(place)).get(row) else return none
  @corrections.get(at)
}

// Returns the cells that have changed, by row and then in the layout's order.
pub fn Sheet.corrected(self, groups: [Group]) -> List<Corrected> {
  columns = groups.flat_map(group => group.columns).sorted_by(placed => placed.index)
  var cells = List<Corrected>()
  for row, typed in @typed {
    for placed in columns {
      text = @new_text(row, placed.place) else continue
      cells.push(Corrected {
        row,
        heading: placed.column.heading,
        typed: typed[placed.place],
        text,
      })
    }
  }

  cells
}
