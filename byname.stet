// Resolves the names that people type in a sheet to the keys of records.

pub module

import ./core/answers as answering
import ./core/catalog
import ./core/layout
import ./core/questions { QuestionList }
import ./core/rows as reading

pub type Catalog = catalog.Catalog
pub type CatalogError = catalog.CatalogError
pub type Record = catalog.Record

pub type Layout = layout.Layout
pub type Column = layout.Column
pub type Link = layout.Link
pub type LayoutError = layout.LayoutError

pub type Cell = reading.Cell
pub type Question = questions.Question
pub type Issue = questions.Issue
pub type Ambiguity = questions.Ambiguity
pub type Typed = questions.Typed
pub type Answer = answering.Answer
pub type NotAChoice = answering.NotAChoice

// `rows` has a list for each row of the sheet, with a cell for each column of the layout, in the
// layout's order. The questions that hold up the most rows come first.
pub data Report { rows: List<List<Cell>>, questions: List<Question> }

// Returns a row's keys, with none for a blank cell. Returns none if any of its names is still open.
pub fn Report.keys(self, row: Size) -> List<Text?>? {
  require row < @rows.size

  var keys = List<Text?>()
  for cell in @rows[row] {
    match cell {
      :blank => keys.push(none)
      :key(key) => keys.push(key)
      :open => return none
    }
  }

  keys
}

// A row is wider or narrower than the header, so its names may be under the wrong headings.
pub data RaggedRow { row: Size, cells: Size, expected: Size }

RaggedRow is Shown {
  fn text(self) -> Text {
    "the row at index {@row} has {@cells.with_noun("cell", "cells")}, and the header has {@expected}"
  }
}

// Resolves every name in the layout's columns. `rows` doesn't include the header. Call it again
// with the answers so far, until there are no questions.
pub fn resolve(
  references: Catalog,
  sheet_layout: Layout,
  header: [Text],
  rows: [List<Text>],
  answers: [Answer] = [],
) -> Report fails LayoutError | RaggedRow {
  groups = layout.groups_of(sheet_layout, references, header)
  if rows.find_where(cells => cells.size != header.size) is some(row) {
    fail RaggedRow { row, cells: rows[row].size, expected: header.size }
  }

  book = answering.AnswerBook.new(answers)
  var resolved = List.filled(rows.size, List.filled(sheet_layout.columns.size, Cell.blank))
  var to_ask = QuestionList.new()
  for group in groups {
    // Sheets repeat themselves, so each combination of names is read just once.
    var alike = Map<List<Str>, List<Size>>()
    for row, cells in rows { alike.get_or_insert(group.texts(cells), []).push(row) }

    for texts, positions in alike {
      outcome = reading.read_row(references, group, book, texts)
      for issue in outcome.issues { to_ask.add(issue, positions) }
      for row in positions {
        for member, cell in outcome.cells { resolved[row][group.columns[member].index] = cell }
      }
    }
  }

  Report { rows: resolved, questions: to_ask.finish() }
}
