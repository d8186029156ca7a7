// Reads the cells that one row has in one group of linked columns.
import ./answers { AnswerBook, Fact, Topic }
import ./catalog { Catalog }
import ./layout { Column, Group, Link, ties_among }
import ./names { fold }
import ./pairs { Id }
import ./questions { Ambiguity, Issue, Typed }
import ./rules { Line, Meaning }
import ./solver { Candidates, Tie }

part proofs/lines, proofs/narrowing

// A cell is `open` if it has a name that couldn't be resolved. Its row is then in a question.
pub type Cell = blank | key(Text) | open

// There's a cell for each of the group's columns.
pub data Outcome { cells: List<Cell>, issues: List<Issue> }

// The cells that aren't blank. `plain` has those that are just context.
data Row { named: List<Named>, plain: List<Typed> }

// `member` is the column's position in the group.
data Named { member: Size, column: read Column, text: Str, folded: Text }

// `texts` comes from `Group.texts`.
pub fn read_row(catalog: Catalog, group: Group, book: AnswerBook, texts: [Str]) -> Outcome {
  proved require group.has_distinct_headings()
  claim result.cells.size == group.columns.size

  claim every line: Line {
    if identical(line.catalog, catalog) and is_part_of(line, group, book, texts) {
      result.is_right(line, group)
    }
  }

  // No name is left open without a question.
  claim if result.cells.has(:open) { not result.issues.is_empty() }

  row = Row.new(group, texts)

  // A link to a blank cell asks nothing of the other end.
  ties = ties_among(group.ties, row.members())
  candidates = row.candidates(catalog)
  Outcome { cells, issues } = take row.read(catalog, book, candidates, ties)
  spec named = cells
  outcome = Outcome { cells: row.with_blanks(cells, group.columns.size), issues }
  prove every line: Line {
    if identical(line.catalog, catalog) and is_part_of(line, group, book, texts) {
      outcome.is_right(line, group)
    }
  } by {
    outcome_is_right(line, group, texts, row, book, candidates, ties, named, outcome)
  }

  outcome
}

// The group, the book and the texts were made from this line.
internal spec fn is_part_of(line: Line, group: Group, book: AnswerBook, texts: [Str]) -> Bool {
  group.follows(line.layout, line.catalog, line.header)
    and book.is_of(line.answers)
    and group.has_texts(line.texts, texts)
}

internal spec fn Outcome.is_right(self, line: Line, group: Group) -> Bool {
  line.are_right(group.columns.map(placed => placed.index), @cells)
    and every issue in @issues { line.is_fair(issue.topic()) }
}

// The outcome has a cell for each of the row's names.
fn Row.read(
  self,
  catalog: Catalog,
  book: AnswerBook,
  candidates: [Candidates],
  ties: [Tie],
) -> Outcome {
  proved require @has_distinct_headings()
  proved require candidates.size == @named.size and have_own_keys(catalog, candidates)
  claim result.cells.size == @named.size
  claim every at, cell in result.cells { @is_right(catalog, book, candidates, ties, at, cell) }
  claim keys_keep_ties(catalog, candidates, ties, result.cells)
  claim if result.cells.has(:open) { not result.issues.is_empty() }
  claim every issue in result.issues { @is_fair(catalog, book, candidates, ties, issue.topic()) }

  var issues = List<Issue>()
  for at, cell in @named {
    if candidates[at].is_empty() { issues.push(:unknown(cell.column.collection, cell.text)) }
  }

  if not issues.is_empty() {
    return Outcome { cells: List.filled(@named.size, Cell.open), issues }
  }

  fitting = @narrow(catalog, book, candidates, ties)
  if fitting.any(ids => ids.is_empty()) {
    return Outcome {
      cells: List.filled(@named.size, Cell.open),
      issues: [@conflict(candidates, ties)],
    }
  }

  if cell_to_ask(fitting) is some(asked) {
    issues.push(:ambiguous(@ambiguity(catalog, fitting, asked)))
  }

  cells = fitting.map(ids => cell_for(catalog, ids))
  prove every at, cell in cells { @is_right(catalog, book, candidates, ties, at, cell) } by {
    narrowed_cell_is_right(self, catalog, book, candidates, ties, fitting, at, cell)
  }

  Outcome { cells, issues }
}

fn cell_for(catalog: Catalog, ids: Candidates) -> Cell {
  claim result.stands_for(catalog, ids)

  id = solver.only(ids) else return :open
  :key(catalog.record(id).key)
}

fn Row.with_blanks(self, take cells: List<Cell>, column_count: Size) -> List<Cell> {
  members = @members()
  List.filled_by(column_count, member => cells[members.find(member) else return Cell.blank])
}

// Returns the candidates that fit both the row and the answers that were given for it.
fn Row.narrow(
  self,
  catalog: Catalog,
  book: AnswerBook,
  candidates: [Candidates],
  ties: [Tie],
) -> List<Candidates> {
  proved require candidates.size == @named.size and have_own_keys(catalog, candidates)
  claim result.size == candidates.size and solver.keeps_ties(result, ties)

  claim @narrows_to(catalog, book, candidates, ties, result)

  // Answers never turn a row that has a reading into a conflict.
  claim every reading: List<Id> {
    if solver.is_reading(reading, candidates, ties) {
      every ids in result { not ids.is_empty() }
    }
  }

  // No question is asked again once it's answered.
  claim if cell_to_ask(result) is some(asked) {
    book.key_for(@topic(catalog, result, asked)) is none
  }

  // Answers about other names or other contexts change nothing.
  spec unaided = solver.fitting(candidates, ties)
  claim identical(result, unaided)
    or (cell_to_ask(unaided) is some(asked)
      and book.key_for(@topic(catalog, unaided, asked)) is not none)

  var fitting = solver.fitting(candidates, ties)

  // An answer becomes part of the context, in which the next name is looked up.
  while cell_to_ask(fitting) is some(asked) {
    invariant @narrows_to(catalog, book, candidates, ties, fitting)
    invariant every reading: List<Id> {
      if solver.is_reading(reading, candidates, ties) {
        every ids in fitting { not ids.is_empty() }
      }
    }

    topic = @topic(catalog, fitting, asked)
    key = book.key_for(topic) else break
    id = fitting[asked].keys().first_where(id => catalog.record(id).key == key)
      else panic("an answer is one of its topic's choices")
    prove every reading: List<Id> {
      if is_within(reading, fitting) and reading[asked] != id { @rules_out(catalog, book, reading) }
    } by {
      prove candidates[asked].has(id) and candidates[asked].has(reading[asked])
      prove not catalog.has_key(reading[asked], key)
    }

    fitting = solver.fitting_with(fitting, asked, id, ties)
  }

  fitting
}

fn Row.new(group: Group, texts: [Str]) -> Row {
  claim result.is_from(group, texts)

  var row = Row { named: [], plain: [] }
  for member, text in texts {
    invariant row.is_from(group, texts[..member])

    folded = fold(text)
    if folded.is_empty() { continue }
    if member < group.columns.size {
      row.named.push(Named { member, column: group.columns[member].column, text, folded })
    } else {
      row.plain.push(Typed { heading: group.context.heading(member - group.columns.size), text })
    }
  }

  row
}

fn Row.members(self) -> List<Size> { @named.map(cell => cell.member) }

fn Row.candidates(self, catalog: Catalog) -> List<Candidates> {
  claim @has_candidates(catalog, result)

  @named.map(cell => catalog.named(cell.column.collection, cell.folded))
}

fn Named.typed(self) -> Typed { Typed { heading: @column.heading, text: @text } }

// Names just the cells that are to blame, so that rows which differ elsewhere share the question.
fn Row.conflict(self, candidates: [Candidates], ties: [Tie]) -> Issue {
  broken = solver.conflicting_ties(candidates, ties)
  var blamed = List<Typed>()
  for at, cell in @named {
    if broken.any(tie => tie.touches(at)) { blamed.push(cell.typed()) }
  }

  :conflict(blamed)
}

// Returns the first cell that has the most candidates, unless every cell is settled. If there's a
// cell whose answer always settles all the others, as a team's settles its department, so does
// this one's.
fn cell_to_ask(fitting: [Candidates]) -> Size? {
  claim if result is some(asked) {
    asked < fitting.size and fitting[asked].size > 1
  } else {
    every ids in fitting { ids.size <= 1 }
  }

  most = try fitting.map(ids => ids.size).max()
  if most > 1 { fitting.find_where(ids => ids.size == most) } else { none }
}

fn Row.ambiguity(self, catalog: Catalog, fitting: [Candidates], asked: Size) -> Ambiguity {
  proved require fitting.size == @named.size and asked < fitting.size and fitting[asked].size > 1
  proved require @has_distinct_headings()
  claim identical(Issue.ambiguous(result).topic(), @topic(catalog, fitting, asked))
  claim Issue.ambiguous(result).topic() is some(topic)
    and @has_topic(catalog, fitting, asked, topic)

  var context = @named.map(cell => cell.typed())
  for cell in @plain {
    if not context.any(shown => fold(shown.heading) == fold(cell.heading)) { context.push(cell) }
  }

  cell = context.remove(asked)
  choices = fitting[asked].map(id => copy catalog.record(id)).sorted_by(record => record.key[..])
  questions.ambiguity(cell, choices, context, @topic(catalog, fitting, asked))
}

fn Row.topic(self, catalog: Catalog, fitting: [Candidates], asked: Size) -> Topic {
  proved require fitting.size == @named.size and asked < fitting.size and fitting[asked].size > 1
  claim @has_topic(catalog, fitting, asked, result)

  Topic {
    asked: @named[asked].column.heading,
    facts: List.filled_by(@named.size, at => @named[at].fact(catalog, fitting[at])),
    plain: @plain.map(cell => (cell.heading, fold(cell.text))),
  }
}

fn Named.fact(self, catalog: Catalog, ids: Candidates) -> Fact {
  claim @has_fact(catalog, ids, result)

  Fact {
    heading: @column.heading,
    collection: @column.collection,
    open_name: if ids.size > 1 { @folded } else { none },
    keys: ids.map(id => catalog.record(id).key).sorted(),
  }
}
