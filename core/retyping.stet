// Works out which of a sheet's cells the corrections change.
import ./catalog { Catalog }
import ./corrections as correcting { Correction, Scope }
import ./layout { Group, PlacedColumn, place_called }
import ./names { is_same }
import ./rows as reading
import ./rules

// A cell that was read as `text`, in place of what was typed.
pub data Corrected { row: Size, heading: Text, typed: Text, text: Text }

// A sheet as it's read. The corrections lie over the typed rows, which would be slow to copy.
// `used` has the position of each cell's correction, by place and then by row. It's empty at a
// place where nothing has changed.
pub data Sheet { typed: [List<Text>], corrections: [Correction], used: List<List<Size?>> }

pub fn Sheet.new(
  catalog: Catalog,
  groups: [Group],
  header: [Text],
  typed: [List<Text>],
  corrections: [Correction],
) -> Sheet {
  from typed, corrections
  claim result.typed == typed and result.corrections == corrections and result.is_within(groups)

  var sheet = Sheet { typed, corrections, used: List.filled(header.size, List<Size?>()) }
  for group in groups {
    for change in changes_in(catalog, group, header, typed, corrections) { sheet.make(change) }
  }

  sheet
}

// The correction `at` this position changes one cell in each of the rows.
data Change { at: Size, place: Size, rows: List<Size> }

fn Sheet.make(edit self, change: Change) {
  edit column = @used[change.place]
  column.grow_to(@typed.size, none)
  for row in change.rows { column[row] = change.at }
}

fn changes_in(
  catalog: Catalog,
  group: Group,
  header: [Text],
  typed: [List<Text>],
  corrections: [Correction],
) -> List<Change> {
  claim every change in result { change.is_in(group) }

  scope = Scope.new(group, header)
  lookups = group.columns.map(placed => scope.lookup(placed, corrections))
  if lookups.all(lookup => lookup.last.is_empty()) { return [] }

  var changes = List<Change>()
  all_rows = List<Size>.filled_by(typed.size, row => row)
  for _, alike in rows_alike(typed, all_rows, group.columns.map(placed => placed.place)) {
    invariant every change in changes { change.is_in(group) }

    cells = typed[alike[0]]
    if not lookups.any(lookup => lookup.mentions(cells)) { continue }
    if reading.can_be_right(catalog, group, cells) { continue }

    for _, rows in rows_alike(typed, alike, scope.context) {
      invariant every change in changes { change.is_in(group) }

      folded = scope.names(typed[rows[0]])
      for lookup in lookups {
        invariant every change in changes { change.is_in(group) }

        at = lookup.last.get(folded) else continue
        if is_same(corrections[at].text, cells[lookup.place]) { continue }
        changes.push(Change { at, place: lookup.place, rows })
      }
    }
  }

  changes
}

// Sheets repeat themselves, so rows that have the same texts at these places are looked at once.
fn rows_alike(typed: [List<Text>], rows: [Size], places: [Size]) -> Map<List<Str>, List<Size>> {
  from typed

  rows.group_by(row => places.map(place => typed[row][place][..]))
}

fn Sheet.new_text(self, row: Size, place: Size) -> Str? {
  if @used[place].is_empty() { return none }
  @corrections[try @used[place][row]].text
}

pub fn Sheet.text(self, row: Size, place: Size) -> Str {
  claim place < @texts(row).size and result == @texts(row)[place]

  typed = @typed[row][place]
  @new_text(row, place) else typed
}

// Returns the cells that have changed, by row and then in the layout's order.
pub fn Sheet.corrected(self, groups: [Group]) -> List<Corrected> {
  proved require @is_within(groups)
  claim every header: List<Text> {
    if every group in groups {
      every placed in group.columns { place_called(header, placed.column.heading) == placed.place }
    } {
      @is_listed(header, result)
    }
  }

  columns = groups.flat_map(group => group.columns).sorted_by(placed => placed.index)
  var cells = List<Corrected>()
  for row, typed in @typed {
    invariant @has_all(cells, columns) and every done in 0..row { @lists(cells, done, columns) }

    for at, placed in columns {
      invariant @has_all(cells, columns) and every done in 0..row { @lists(cells, done, columns) }
      invariant @lists(cells, row, columns[..at])

      text = @new_text(row, placed.place) else continue
      cells.push(Corrected {
        row,
        heading: placed.column.heading,
        typed: typed[placed.place],
        text,
      })
    }
  }

  cells
}

// The rest of this file is for the claims.

pub spec fn Sheet.texts(self, row: Size) -> List<Text> {
  typed = @typed.get(row) else return []
  List.filled_by(typed.size, place => @correction_at(row, place)?.text else typed[place])
}

spec fn Sheet.correction_at(self, row: Int, place: Int) -> Correction? {
  some(some(at)) = (try @used.get(place)).get(row) else return none
  @corrections.get(at)
}

spec fn Change.is_in(self, group: Group) -> Bool {
  any placed in group.columns { placed.place == @place }
}

// Nothing has changed outside the groups' columns.
pub spec fn Sheet.is_within(self, groups: [Group]) -> Bool {
  every place, column in @used {
    column.is_empty() or any group in groups {
      any placed in group.columns { placed.place == place }
    }
  }
}

// The list has each cell that has changed, with both of its texts, and no other.
pub spec fn Sheet.is_listed(self, header: [Text], cells: [Corrected]) -> Bool {
  (every cell in cells {
    place_called(header, cell.heading) is some(place) and @has(cell, place)
  })
    and every row in 0..@typed.size {
      every place: Size {
        if @correction_at(row, place) is not none {
          any cell in cells { rules.is_at(cell, header, row, place) }
        }
      }
    }
}

spec fn Sheet.has(self, cell: Corrected, place: Int) -> Bool {
  @correction_at(cell.row, place)?.text == cell.text
    and @typed.get(cell.row) is some(typed)
    and typed.get(place) == cell.typed
}

spec fn Sheet.lists(self, cells: [Corrected], row: Int, columns: [PlacedColumn]) -> Bool {
  every placed in columns {
    if @correction_at(row, placed.place) is not none {
      any cell in cells { cell.row == row and cell.heading == placed.column.heading }
    }
  }
}

spec fn Sheet.has_all(self, cells: [Corrected], columns: [PlacedColumn]) -> Bool {
  every cell in cells {
    any placed in columns {
      cell.heading == placed.column.heading and @has(cell, placed.place)
    }
  }
}

pub proof fn list_gives_sheet(sheet: Sheet, header: [Text], cells: [Corrected], row: Size) {
  require sheet.is_listed(header, cells), row < sheet.typed.size
  claim rules.retyped_texts(header, row, sheet.typed[row], cells) == sheet.texts(row)

  unfold rules.retyped_texts(header, row, sheet.typed[row], cells)
}
