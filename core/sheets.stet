// Reads one group of linked columns, in every row of a sheet.
import ./answers { AnswerBook, Topic }
import ./catalog { Catalog }
import ./groups { Group, GroupTexts }
import ./questions { QuestionList }
import ./retyping { Sheet }
import ./rows as reading { Cell, Outcome }
import ./rules { Line }

// A report that's being filled in. A cell is blank until its group is read.
pub data Draft { rows: List<List<Cell>>, to_ask: QuestionList }

pub fn Draft.read_group(
  edit self,
  catalog: Catalog,
  group: Group,
  book: AnswerBook,
  sheet: Sheet,
  lines: ProofOnly<List<Line>>,
) {
  proved require lines.size == sheet.typed.size
    and @is_sound(lines)
    and group.has_distinct_headings()
  proved require every row, line in lines {
    identical(line.catalog, catalog)
      and line.texts == sheet.texts(row)
      and book.is_of(line.answers, line.layout.headings())
      and group.follows(line.layout, catalog, line.header)
  }

  claim @is_sound(lines) and keeps_right(lines, old @rows, @rows)
  claim every row, line in lines { is_filled(line, group, @rows[row]) }

  alike = rows_by_names_and_context(catalog, group, sheet)
  for texts, positions in alike {
    invariant every row, line in lines {
      is_filled(line, group, @rows[row]) or any _, left in _rest { left.has(row) }
    }

    outcome = reading.read_row(catalog, group, book, texts)
    @put(group, outcome, positions, lines)
  }
}

// Sheets repeat themselves, so each combination of names is read just once.
fn rows_by_names_and_context(
  catalog: Catalog,
  group: Group,
  sheet: Sheet,
) -> Map<GroupTexts, List<Size>> {
  from sheet, catalog, group
  claim every row in 0..sheet.typed.size {
    any _, positions in result { positions.has(row) }
  }

  claim every texts, positions in result {
    every row in positions {
      row < sheet.typed.size and group.has_texts(sheet.texts(row), texts)
    }
  }

  var alike = Map<GroupTexts, List<Size>>()
  for row in 0..sheet.typed.size {
    alike.get_or_insert(texts_in(catalog, group, sheet, row), []).push(row)
  }

  alike
}

fn texts_in(catalog: Catalog, group: Group, sheet: Sheet, row: Size) -> GroupTexts {
  from sheet, catalog, group
  claim group.has_texts(sheet.texts(row), result)

  GroupTexts {
    own: group.columns.map(placed => sheet.text(row, placed.place)),
    context: group.context.for_answers(catalog, group.blanks, place => sheet.text(row, place)),
  }
}

fn Draft.put(
  edit self,
  group: Group,
  outcome: Outcome,
  positions: [Size],
  lines: ProofOnly<List<Line>>,
) {
  proved require @is_sound(lines) and if outcome.cells.has(:open) { not outcome.issues.is_empty() }
  proved require every row in positions {
    lines.get(row) is some(line)
      and outcome.is_right(line, group)
      and group.follows(line.layout, line.catalog, line.header)
  }

  claim @is_sound(lines) and keeps_right(lines, old @rows, @rows)
  claim every row in positions { is_filled(lines[row], group, @rows[row]) }

  @to_ask.add_all(outcome.issues, positions)
  prove every row in positions {
    if outcome.cells.has(:open) { @to_ask.holds_up(row, outcome.issues[0].topic()) }
  }

  for row in positions {
    invariant @is_sound(lines) and keeps_right(lines, old @rows, @rows)

    put_cells(edit @rows[row], group, outcome, proof_only(lines[row]))
  }
}

fn put_cells(edit cells: List<Cell>, group: Group, outcome: Outcome, line: ProofOnly<Line>) {
  proved require outcome.is_right(line, group)
    and group.follows(line.layout, line.catalog, line.header)
  proved require line.keeps_all_links(cells)
  claim line.keeps_all_links(cells) and is_filled(line, group, cells)
  claim cells.size == (old cells).size and every column, cell in cells {
    cell == (old cells)[column] or line.is_right(column, cell) and outcome.cells.has(cell)
  }

  for member, cell in outcome.cells {
    invariant every done in 0..member { cells[group.columns[done].index] == outcome.cells[done] }
    invariant every column in 0..cells.size {
      group.has(column) or cells[column] == (old cells)[column]
    }

    cells[group.columns[member].index] = cell
  }

  // No link leaves the group, so the other groups' keys can't be at odds with these.
  prove every a, first in cells {
    every b, second in cells { line.keeps_links(a, first, b, second) }
  }
}

// What's there so far keeps every link, every open cell's row is in a question, and every question
// is fair to its rows.
pub spec fn Draft.is_sound(self, lines: [Line]) -> Bool {
  @rows.size == lines.size
    and (every row, line in lines {
      line.keeps_all_links(@rows[row])
        and if @rows[row].has(:open) {
          any topic: Topic? { @to_ask.holds_up(row, topic) }
        }
    })
    and every row: Size, topic: Topic? {
      if @to_ask.holds_up(row, topic) { row < lines.size and lines[row].is_fair(topic) }
    }
}

pub spec fn is_filled(line: Line, group: Group, cells: [Cell]) -> Bool {
  every placed in group.columns {
    placed.index < cells.size and line.is_right(placed.index, cells[placed.index])
  }
}

// A cell that was right still is.
spec fn keeps_right(lines: [Line], was: [List<Cell>], now: [List<Cell>]) -> Bool {
  was.size == lines.size and now.size == lines.size and every row, line in lines {
    now[row].size == was[row].size and every column, cell in was[row] {
      if line.is_right(column, cell) { line.is_right(column, now[row][column]) }
    }
  }
}
