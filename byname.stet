// Resolves the names that people type in a sheet to the keys of records.

pub module

import ./core/answers as answering
import ./core/catalog
import ./core/corrections as correcting
import ./core/corrector
import ./core/groups { groups_of }
import ./core/layout
import ./core/questions { QuestionList }
import ./core/retyping { Sheet }
import ./core/rows as reading
import ./core/rules { Line }
import ./core/sheets { Draft }

pub type Catalog = catalog.Catalog
pub type CatalogError = catalog.CatalogError
pub type Record = catalog.Record

pub type Layout = layout.Layout
pub type Column = layout.Column
pub type Link = layout.Link
pub type LayoutError = layout.LayoutError

pub type Cell = reading.Cell
pub type Question = questions.Question
pub type Issue = questions.Issue
pub type Ambiguity = questions.Ambiguity
pub type Typed = questions.Typed
pub type Answer = answering.Answer
pub type NotAChoice = answering.NotAChoice

pub type Correction = correcting.Correction
pub type Corrected = retyping.Corrected
pub type Corrector = corrector.Corrector
pub type CorrectionError = corrector.CorrectionError
pub type Suggestion = corrector.Suggestion

// `rows` has a list for each row of the sheet, with a cell for each column of the layout, in the
// layout's order. The questions that hold up the most rows come first. `corrected` has the cells
// that were read as other than typed, by row and then in the layout's order.
pub data Report {
  rows: List<List<Cell>>,
  questions: List<Question>,
  corrected: List<Corrected> = [],
}

// Returns a row's keys, with none for a blank cell. Returns none if any of its names is still open.
pub fn Report.keys(self, row: Size) -> List<Text?>? {
  require row < @rows.size
  claim (result is none) == @rows[row].has(:open)
  claim if result is some(found) {
    found.size == @rows[row].size and every at, cell in @rows[row] {
      if cell is :key(key) { found[at] == key } else { found[at] is none }
    }
  }

  var keys = List<Text?>()
  for cell in @rows[row] {
    match cell {
      :blank => keys.push(none)
      :key(key) => keys.push(key)
      :open => return none
    }
  }

  keys
}

// A row is wider or narrower than the header, so its names may be under the wrong headings.
pub data RaggedRow { row: Size, cells: Size, expected: Size }

RaggedRow is Shown {
  fn text(self) -> Text {
    "the row at index {@row} has {@cells.with_noun("cell", "cells")}, and the header has {@expected}"
  }
}

// Resolves every name in the layout's columns. `rows` doesn't include the header. Call it again
// with the answers and corrections so far, until there are no questions.
pub fn resolve(
  references: Catalog,
  sheet_layout: Layout,
  header: [Text],
  rows: [List<Text>],
  answers: [Answer] = [],
  corrections: [Correction] = [],
) -> Report fails LayoutError | RaggedRow {
  // core/rules.stet defines the terms of these claims. They're about the sheet that you'd get by
  // retyping the cells that the report lists.
  spec typed =
    rows.map(texts => Line { catalog: references, layout: sheet_layout, header, answers, texts })

  // A row's keys keep every link of the layout.
  claim if succeeds {
    result.rows.size == rows.size and every row, cells in result.rows {
      typed[row].retyped(row, result.corrected).keeps_all_links(cells)
    }
  }

  // A key is the only record that fits its row and the answers for that row's own context. A name
  // that just one record fits is never left open, unless it or a linked name would overrule an
  // answer.
  claim if succeeds {
    every row, cells in result.rows {
      every column, cell in cells {
        typed[row].retyped(row, result.corrected).is_right(column, cell)
      }
    }
  }

  // A name is never lost for containing a blank word, or for being near to one.
  claim if succeeds {
    every row, cells in result.rows {
      every column, cell in cells {
        if cell is :blank {
          typed[row].retyped(row, result.corrected).may_be_blank(column)
        }
      }
    }
  }

  // A cell that names a record of its column's collection is never read as a blank.
  claim if succeeds {
    every row, cells in result.rows {
      every column, cell in cells {
        if cell is :blank {
          not typed[row].retyped(row, result.corrected).names_a_record(column)
        }
      }
    }
  }

  // No name is left open without a question.
  claim if succeeds {
    every row, cells in result.rows {
      if cells.has(:open) {
        any question in result.questions { question.rows.has(row) }
      }
    }
  }

  // A question only lists rows that it's true of, and that share its context.
  claim if succeeds {
    every question in result.questions {
      every row in question.rows {
        row < rows.size and typed[row].retyped(row, result.corrected).belongs_in(question)
      }
    }
  }

  // A cell is only changed by a correction for a row that was typed the same way, and never where
  // its linked cells can all be right as they were typed.
  claim if succeeds {
    every cell in result.corrected {
      cell.row < rows.size and typed[cell.row].may_list(cell, corrections)
    }
  }

  groups = groups_of(sheet_layout, references, header)
  check_widths(header, rows)

  sheet = Sheet.new(references, groups, header, rows, corrections)
  spec lines = List.filled_by(rows.size, row => Line { ..typed[row], texts: sheet.texts(row) })
  corrected = sheet.corrected(groups)
  prove every row, line in lines { identical(typed[row].retyped(row, corrected), line) } by {
    retyping.list_gives_sheet(sheet, header, corrected, row)
  }

  prove every cell in corrected {
    cell.row < rows.size and typed[cell.row].may_list(cell, corrections)
  } by {
    retyping.listed_cell_is_allowed(typed[cell.row], groups, sheet, corrected, cell)
  }

  book = answering.AnswerBook.new(answers, sheet_layout.columns.map(column => column.heading))
  var draft = Draft {
    rows: List.filled(rows.size, List.filled(sheet_layout.columns.size, Cell.blank)),
    to_ask: QuestionList.new(),
  }

  for at, group in groups {
    invariant draft.is_sound(lines)

    // Every column is in some group, so every cell is right by the end.
    invariant every done in groups[..at] {
      every row, line in lines { sheets.is_filled(line, done, draft.rows[row]) }
    }

    draft.read_group(references, group, book, sheet, proof_only(lines))
  }

  prove every row, line in lines {
    every column, cell in draft.rows[row] {
      if cell is :blank {
        line.may_be_blank(column) and not line.names_a_record(column)
      }
    }
  } by {
    rules.blank_is_allowed(line, column)
  }

  Report { questions: draft.to_ask.finish(), rows: take draft.rows, corrected }
}

// Returns what suggests and makes corrections for a report's questions. Give it the same sheet and
// corrections as `resolve` had, and use it for all the questions.
pub fn corrector_for(
  references: Catalog,
  sheet_layout: Layout,
  header: [Text],
  rows: [List<Text>],
  corrections: [Correction],
) -> Corrector fails LayoutError | RaggedRow {
  from references, rows, corrections

  groups = groups_of(sheet_layout, references, header)
  check_widths(header, rows)

  sheet = Sheet.new(references, groups, header, rows, corrections)
  corrector.new(references, groups, header, sheet)
}

fn check_widths(header: [Text], rows: [List<Text>]) fails RaggedRow {
  if rows.find_where(cells => cells.size != header.size) is some(row) {
    fail RaggedRow { row, cells: rows[row].size, expected: header.size }
  }
}
