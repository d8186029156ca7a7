// Works out which of a sheet's cells the corrections change.
import ./catalog { Catalog }
import ./context { Scope }
import ./corrections as correcting { Correction, Lookup }
import ./groups { Group }
import ./layout { PlacedColumn, place_called }
import ./names { fold, is_same }
import ./rows as reading
import ./rules { Line }

part proofs/retyping

// A cell that was read as `text`, in place of what was typed.
pub data Corrected { row: Size, heading: Text, typed: Text, text: Text }

// A sheet as it's read. The corrections lie over the typed rows, which would be slow to copy.
// `used` has the position of each cell's correction, by place and then by row. It's empty at a
// place where nothing has changed.
pub data Sheet { typed: [List<Text>], corrections: [Correction], used: List<List<Size?>> }

pub fn Sheet.new(
  catalog: Catalog,
  groups: [Group],
  header: [Text],
  typed: [List<Text>],
  corrections: [Correction],
) -> Sheet {
  from typed, corrections
  claim result.typed == typed and result.corrections == corrections and result.is_within(groups)
  claim result.is_allowed(catalog, groups, header)

  var sheet = Sheet { typed, corrections, used: List.filled(header.size, List<Size?>()) }
  for group in groups {
    for change in changes_in(catalog, group, header, typed, corrections) {
      invariant sheet.is_allowed(catalog, groups, header)

      sheet.make(change)
    }
  }

  sheet
}

// The correction `at` this position changes one cell in each of the rows.
data Change { at: Size, place: Size, rows: List<Size> }

fn Sheet.make(edit self, change: Change) {
  claim @typed == old @typed and @corrections == old @corrections
  claim every row: Size, place: Size {
    @correction_at(row, place) == (old self).correction_at(row, place)
      or place == change.place
        and change.rows.has(row)
        and @correction_at(row, place) == @corrections.get(change.at)
  }

  edit column = @used[change.place]
  column.grow_to(@typed.size, none)
  for row in change.rows { column[row] = change.at }
}

fn changes_in(
  catalog: Catalog,
  group: Group,
  header: [Text],
  typed: [List<Text>],
  corrections: [Correction],
) -> List<Change> {
  claim every change in result {
    change.is_allowed(catalog, group, header, typed, corrections)
  }

  scope = group.context.for_corrections(group.columns, header)
  lookups = group.columns.map(placed => Lookup.new(scope, placed, corrections))
  if lookups.all(lookup => lookup.last.is_empty()) { return [] }

  var changes = List<Change>()
  own = group.columns.map(placed => placed.place)
  all_rows = List<Size>.filled_by(typed.size, row => row)
  for _own, alike in rows_by_typed_texts(typed, all_rows, own) {
    cells = typed[alike[0]]
    if not lookups.any(lookup => lookup.mentions(cells)) { continue }
    if reading.can_be_right(catalog, group, cells) { continue }

    for _, rows in rows_by_typed_texts(typed, alike, scope.context) {
      folded = scope.names(typed[rows[0]])
      for member, lookup in lookups {
        at = lookup.last.get(folded) else continue
        if is_same(corrections[at].text, cells[lookup.place]) { continue }
        prove corrections[at].has(scope, group.columns[member].column.heading, folded)
        prove every row in rows {
          row < typed.size
            and may_use(catalog, group, header, typed[row], lookup.place, corrections[at])
        } by {
          rows_are_alike(typed, alike[0], row, own, _own)
          rows_are_alike(typed, rows[0], row, own, _own)
          alike_row_may_use(
            catalog,
            group,
            header,
            scope,
            group.columns[member],
            corrections[at],
            cells,
            typed[rows[0]],
            folded,
            typed[row],
          )
        }

        changes.push(Change { at, place: lookup.place, rows })
      }
    }
  }

  changes
}

// Sheets repeat themselves, so rows that have the same texts at these places are looked at once.
fn rows_by_typed_texts(
  typed: [List<Text>],
  rows: [Size],
  places: [Size],
) -> Map<List<Str>, List<Size>> {
  from typed
  claim every texts, alike in result {
    every row in alike { rows.has(row) and has_texts(typed, row, places, texts) }
  }

  var alike = Map<List<Str>, List<Size>>()
  for row in rows {
    alike.get_or_insert(texts_at(typed, row, places), []).push(row)
  }

  alike
}

fn texts_at(typed: [List<Text>], row: Size, places: [Size]) -> List<Str> {
  from typed
  claim has_texts(typed, row, places, result)

  cells = typed[row]
  places.map(place => cells[place][..])
}

fn Sheet.new_text(self, row: Size, place: Size) -> Str? {
  if @used[place].is_empty() { return none }
  @corrections[try @used[place][row]].text
}

pub fn Sheet.text(self, row: Size, place: Size) -> Str {
  claim place < @texts(row).size and result == @texts(row)[place]

  typed = @typed[row][place]
  @new_text(row, place) else typed
}

// Returns the cells that have changed, by row and then in the layout's order.
pub fn Sheet.corrected(self, groups: [Group]) -> List<Corrected> {
  proved require @is_within(groups)
  claim every header: List<Text> {
    if every group in groups {
      every placed in group.columns { place_called(header, placed.column.heading) == placed.place }
    } {
      @is_listed(header, result)
    }
  }

  columns = groups.flat_map(group => group.columns).sorted_by(placed => placed.index)
  var cells = List<Corrected>()
  for row, typed in @typed {
    invariant @has_all(cells, columns) and every done in 0..row { @lists(cells, done, columns) }

    for placed in columns {
      invariant @has_all(cells, columns) and every done in 0..row { @lists(cells, done, columns) }

      text = @new_text(row, placed.place) else continue
      cells.push(Corrected {
        row,
        heading: placed.column.heading,
        typed: typed[placed.place],
        text,
      })
    }
  }

  cells
}

// The rest of this file is for the claims.

pub spec fn Sheet.texts(self, row: Size) -> List<Text> {
  typed = @typed.get(row) else return []
  List.filled_by(typed.size, place => @correction_at(row, place)?.text else typed[place])
}

spec fn Sheet.correction_at(self, row: Int, place: Int) -> Correction? {
  some(some(at)) = (try @used.get(place)).get(row) else return none
  @corrections.get(at)
}

pub spec fn Sheet.is_allowed(self, catalog: Catalog, groups: [Group], header: [Text]) -> Bool {
  every row: Size, place: Size {
    if @correction_at(row, place) is some(correction) {
      row < @typed.size and any group in groups {
        may_use(catalog, group, header, @typed[row], place, correction)
      }
    }
  }
}

// Nothing has changed outside the groups' columns.
pub spec fn Sheet.is_within(self, groups: [Group]) -> Bool {
  every row: Size, place: Size {
    @correction_at(row, place) is none or any group in groups {
      any placed in group.columns { placed.place == place }
    }
  }
}

// The list has each cell that has changed, with both of its texts, and no other.
pub spec fn Sheet.is_listed(self, header: [Text], cells: [Corrected]) -> Bool {
  (every cell in cells {
    place_called(header, cell.heading) is some(place) and @has(cell, place)
  })
    and every row in 0..@typed.size {
      every place: Size {
        if @correction_at(row, place) is not none {
          any cell in cells { rules.is_at(cell, header, row, place) }
        }
      }
    }
}

spec fn Sheet.has(self, cell: Corrected, place: Int) -> Bool {
  @correction_at(cell.row, place)?.text == cell.text
    and @typed.get(cell.row) is some(typed)
    and typed.get(place) == cell.typed
}
