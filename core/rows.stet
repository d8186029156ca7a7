// Reads the cells that one row has in one group of linked columns.
import ./answers { Answer, AnswerBook, Fact, Situation, Standing, Topic }
import ./catalog { Catalog }
import ./context { ContextCell, RowContext, lists }
import ./groups { Group, GroupTexts }
import ./layout { Column, Link }
import ./names { fold, is_same }
import ./pairs { Id }
import ./questions { Ambiguity, Issue, Typed }
import ./rules { Line, Meaning }
import ./solver { Candidates, Tie }
import ./ties { are_ties_among, is_route_for, ties_among }

part proofs/lines, proofs/narrowing, proofs/overruling

// A cell is `open` if it has a name that couldn't be resolved. Its row is then in a question.
pub type Cell = blank | key(Text) | open

// There's a cell for each of the group's columns.
pub data Outcome { cells: List<Cell>, issues: List<Issue> }

// `named` has the group's cells that aren't blank.
data Row { named: List<NamedCell>, context: RowContext }

// `member` is the column's position in the group.
data NamedCell { member: Size, column: read Column, text: Str, folded: Text }

// How far a row has been narrowed. `answered` has the names that an answer has been used for.
data Progress { fitting: List<Candidates>, answered: List<Size> }

// Just one record fits the name `at` this position, but the last answer about it chose another.
data Overruled { at: Size, earlier_key: Text }

pub fn read_row(catalog: Catalog, group: Group, book: AnswerBook, texts: GroupTexts) -> Outcome {
  proved require group.has_distinct_headings()
  claim result.cells.size == group.columns.size

  claim every line: Line {
    if identical(line.catalog, catalog) and is_part_of(line, group, book, texts) {
      result.is_right(line, group)
    }
  }

  // No name is left open without a question.
  claim if result.cells.has(:open) { not result.issues.is_empty() }

  row = Row.new(catalog, group, texts)

  // A link to a blank cell asks nothing of the other end.
  ties = ties_among(group.ties, row.members())
  candidates = row.candidates(catalog)
  Outcome { cells, issues } = take row.read(catalog, book, candidates, ties)
  spec named = cells
  outcome = Outcome { cells: row.with_blanks(cells, group.columns.size), issues }
  prove every line: Line {
    if identical(line.catalog, catalog) and is_part_of(line, group, book, texts) {
      outcome.is_right(line, group)
    }
  } by {
    outcome_is_right(line, group, texts, row, book, candidates, ties, named, outcome)
  }

  outcome
}

// Says whether a row's cells in this group have neither an unknown name nor a conflict.
pub fn can_be_right(catalog: Catalog, group: Group, cells: [Text]) -> Bool {
  claim result or is_wrong(catalog, group, cells)

  texts = GroupTexts { own: group.columns.map(placed => cells[placed.place][..]), context: [] }
  row = Row.new(catalog, group, texts)
  ties = ties_among(group.ties, row.members())
  candidates = row.candidates(catalog)
  if candidates.all(ids => not ids.is_empty())
      and solver.fitting(candidates, ties).all(ids => not ids.is_empty()) {
    return true
  }

  proof no_reading_is_wrong(catalog, group, cells, texts, row, candidates, ties)
  false
}

// No line that has these texts in the group's columns can be right.
internal spec fn is_wrong(catalog: Catalog, group: Group, cells: [Text]) -> Bool {
  opaque
  every line: Line {
    if is_like(line, catalog, group, cells) {
      line.is_wrong(group.columns.map(placed => placed.index))
    }
  }
}

internal spec fn is_like(line: Line, catalog: Catalog, group: Group, cells: [Text]) -> Bool {
  identical(line.catalog, catalog)
    and group.follows(line.layout, line.catalog, line.header)
    and every placed in group.columns { line.texts.get(placed.place) == cells.get(placed.place) }
}

// The group, the book and the texts were made from this line.
internal spec fn is_part_of(line: Line, group: Group, book: AnswerBook, texts: GroupTexts) -> Bool {
  group.follows(line.layout, line.catalog, line.header)
    and book.is_of(line.answers, line.layout.headings())
    and group.has_texts(line.texts, texts)
}

internal spec fn Outcome.is_right(self, line: Line, group: Group) -> Bool {
  line.are_right(group.columns.map(placed => placed.index), @cells)
    and every issue in @issues { line.is_fair(issue.topic()) }
}

// The outcome has a cell for each of the row's names.
fn Row.read(
  self,
  catalog: Catalog,
  book: AnswerBook,
  candidates: [Candidates],
  ties: [Tie],
) -> Outcome {
  proved require @has_distinct_headings()
  proved require candidates.size == @named.size and have_own_keys(catalog, candidates)
  claim result.cells.size == @named.size
  claim every at, cell in result.cells { @is_right(catalog, book, candidates, ties, at, cell) }
  claim keys_keep_ties(catalog, candidates, ties, result.cells)
  claim if result.cells.has(:open) { not result.issues.is_empty() }
  claim every issue in result.issues { @is_fair(catalog, book, candidates, ties, issue.topic()) }

  var issues = List<Issue>()
  for at, cell in @named {
    if candidates[at].is_empty() { issues.push(:unknown(cell.column.collection, cell.text)) }
  }

  if not issues.is_empty() {
    return Outcome { cells: List.filled(@named.size, Cell.open), issues }
  }

  (progress, overruled) = @narrow(catalog, book, candidates, ties)
  fitting = progress.fitting
  if fitting.any(ids => ids.is_empty()) {
    return Outcome {
      cells: List.filled(@named.size, Cell.open),
      issues: [@conflict(candidates, ties)],
    }
  }

  if overruled is some(name) {
    issue = Issue.ambiguous(@ambiguity(catalog, fitting, name.at, name.earlier_key))
    proof one_choice_is_fair(
      self,
      catalog,
      book,
      candidates,
      ties,
      progress,
      name.at,
      issue.topic(),
    )
    return Outcome { cells: List.filled(@named.size, Cell.open), issues: [issue] }
  }

  if cell_to_ask(fitting) is some(asked) {
    issues.push(:ambiguous(@ambiguity(catalog, fitting, asked, earlier_key: none)))
  }

  cells = fitting.map(ids => cell_for(catalog, ids))
  prove every at, cell in cells { @is_right(catalog, book, candidates, ties, at, cell) } by {
    narrowed_cell_is_right(self, catalog, book, candidates, ties, fitting, at, cell)
  }

  Outcome { cells, issues }
}

fn cell_for(catalog: Catalog, ids: Candidates) -> Cell {
  claim result.stands_for(catalog, ids)

  id = solver.only(ids) else return :open
  :key(catalog.record(id).key)
}

fn Row.with_blanks(self, take cells: List<Cell>, column_count: Size) -> List<Cell> {
  members = @members()
  List.filled_by(column_count, member => cells[members.find(member) else return Cell.blank])
}

// Narrows the candidates to those that fit both the row and the answers that were given for it.
// It stops as soon as an answer would be overruled.
fn Row.narrow(
  self,
  catalog: Catalog,
  book: AnswerBook,
  candidates: [Candidates],
  ties: [Tie],
) -> (Progress, Overruled?) {
  proved require candidates.size == @named.size and have_own_keys(catalog, candidates)
  claim result.0.fitting.size == candidates.size and solver.keeps_ties(result.0.fitting, ties)

  claim @reaches(catalog, book, candidates, ties, result.0)

  // Answers never turn a row that has a reading into a conflict.
  claim every reading: List<Id> {
    if solver.is_reading(reading, candidates, ties) {
      every ids in result.0.fitting { not ids.is_empty() }
    }
  }

  // No name is left with a record that the last answer about it didn't choose, unless it's
  // reported.
  claim if result.1 is some(name) {
    name.at < @named.size and @overrules(catalog, book, result.0, name.at)
  } else {
    every at in 0..@named.size { not @overrules(catalog, book, result.0, at) }
  }

  // No question is asked again while its answer counts.
  claim if result.1 is none and cell_to_ask(result.0.fitting) is some(asked) {
    @is_unanswered(catalog, book, result.0, asked, @topic(catalog, result.0.fitting, asked))
  }

  // Answers about other names or other contexts change nothing.
  spec unaided = solver.fitting(candidates, ties)
  claim identical(result.0.fitting, unaided)
    or (cell_to_ask(unaided) is some(asked)
      and any answer in book.answers { answer.topic == @topic(catalog, unaided, asked) })

  var progress = Progress { fitting: solver.fitting(candidates, ties), answered: [] }

  // An answer becomes part of the context, in which the next name is looked up.
  loop {
    // A reading is only lost to an answer.
    invariant @reaches(catalog, book, candidates, ties, progress)

    // One is always left.
    invariant every reading: List<Id> {
      if solver.is_reading(reading, candidates, ties) {
        every ids in progress.fitting { not ids.is_empty() }
      }
    }

    if @first_overruled(catalog, book, progress) is some(name) { return (progress, name) }

    asked = cell_to_ask(progress.fitting) else break
    topic = @topic(catalog, progress.fitting, asked)
    proof own_topic_is_about(self, catalog, candidates, ties, progress, asked, topic)
    answer = @last_answer(catalog, book, progress, asked) else break
    if answer.topic != topic { break }

    spec before = progress
    progress.settle(catalog, asked, answer.key, ties)
    proof answer_is_followed(self, catalog, book, candidates, ties, before, progress, asked, answer)
  }

  (progress, none)
}

fn Progress.settle(edit self, catalog: Catalog, asked: Size, key: Str, ties: [Tie]) {
  proved require asked < @fitting.size and solver.is_narrowed(@fitting, ties)
  claim @settles(old self, catalog, asked, key, ties) and solver.keeps_ties(@fitting, ties)

  id = @fitting[asked].keys().first_where(id => catalog.record(id).key == key)
    else panic("an answer is one of its topic's choices")
  @fitting = solver.fitting_with(@fitting, asked, id, ties)
  @answered.push(asked)
}

fn Row.first_overruled(self, catalog: Catalog, book: AnswerBook, progress: Progress) -> Overruled? {
  proved require progress.fitting.size == @named.size
  claim if result is some(name) {
    name.at < @named.size and @overrules(catalog, book, progress, name.at)
  }

  claim every at in 0..(result?.at else @named.size) { not @overrules(catalog, book, progress, at) }

  for at, ids in progress.fitting {
    if ids.size != 1 { continue }
    answer = @last_answer(catalog, book, progress, at) else continue
    if only_key(catalog, ids) != answer.key { return Overruled { at, earlier_key: answer.key } }
  }

  none
}

fn Row.last_answer(
  self,
  catalog: Catalog,
  book: AnswerBook,
  progress: Progress,
  asked: Size,
) -> read Answer? {
  from book
  proved require progress.fitting.size == @named.size and asked < @named.size
  claim if result is some(answer) {
    any at, each in book.answers {
      each == answer and @is_last(catalog, book, progress, asked, at)
    }
  } else {
    every each in book.answers { not @is_about(catalog, progress, asked, each.topic) }
  }

  // Most names have no answers, and this saves copying their rows.
  if not book.mentions(@named[asked].folded) { return none }
  book.last_about(@situation(catalog, progress), asked)
}

fn Row.situation(self, catalog: Catalog, progress: Progress) -> Situation {
  proved require progress.fitting.size == @named.size
  claim result.cells.size == @named.size
  claim every asked: Size, topic: Topic {
    topic.is_about(result, asked) == @is_about(catalog, progress, asked, topic)
  }

  cells = List.filled_by(@named.size, at => Standing {
    heading: @named[at].column.heading,
    collection: @named[at].column.collection,
    name: @named[at].folded,
    key: only_key(catalog, progress.fitting[at]),
    is_answered: progress.answered.has(at),
  })

  Situation { cells, contexts: @context.accepted(@names()) }
}

fn only_key(catalog: Catalog, ids: Candidates) -> Text? { catalog.record(try solver.only(ids)).key }

fn Row.new(catalog: Catalog, group: Group, texts: GroupTexts) -> Row {
  claim result.is_from(catalog, group, texts)

  var named = List<NamedCell>()
  for member, text in texts.own {
    column = group.columns[member].column
    folded = fold(text)
    if group.blanks.has(catalog, column.collection, folded) { continue }
    named.push(NamedCell { member, column, text, folded })
  }

  Row { named, context: RowContext.new(group.context, texts.context) }
}

fn Row.names(self) -> List<ContextCell> {
  @named.map(cell => ContextCell { heading: cell.column.heading, text: cell.text })
}

fn Row.members(self) -> List<Size> { @named.map(cell => cell.member) }

fn Row.candidates(self, catalog: Catalog) -> List<Candidates> {
  claim @has_candidates(catalog, result)

  @named.map(cell => catalog.named(cell.column.collection, cell.folded))
}

fn NamedCell.typed(self) -> Typed { Typed { heading: @column.heading, text: @text } }

// Names just the cells that are to blame, so that rows which differ elsewhere share the question.
fn Row.conflict(self, candidates: [Candidates], ties: [Tie]) -> Issue {
  broken = solver.conflicting_ties(candidates, ties)
  var blamed = List<Typed>()
  for at, cell in @named {
    if broken.any(tie => tie.touches(at)) { blamed.push(cell.typed()) }
  }

  :conflict(blamed)
}

// Returns the first cell that has the most candidates, unless every cell is settled. If there's a
// cell whose answer always settles all the others, as a team's settles its department, so does
// this one's.
fn cell_to_ask(fitting: [Candidates]) -> Size? {
  claim if result is some(asked) {
    asked < fitting.size and fitting[asked].size > 1
  } else {
    every ids in fitting { ids.size <= 1 }
  }

  most = try fitting.map(ids => ids.size).max()
  if most > 1 { fitting.find_where(ids => ids.size == most) } else { none }
}

fn Row.ambiguity(
  self,
  catalog: Catalog,
  fitting: [Candidates],
  asked: Size,
  take earlier_key: Text?,
) -> Ambiguity {
  proved require fitting.size == @named.size and asked < fitting.size
  proved require @has_distinct_headings()
  claim identical(Issue.ambiguous(result).topic(), @topic(catalog, fitting, asked))
  claim Issue.ambiguous(result).topic() is some(topic)
    and @gives_topic(catalog, fitting, asked, topic)

  var shown = @named.map(cell => cell.typed())
  for cell in @context.cells {
    if fold(cell.text).is_empty() or shown.any(each => is_same(each.heading, cell.heading)) {
      continue
    }

    shown.push(Typed { heading: cell.heading, text: cell.text })
  }

  cell = shown.remove(asked)
  choices = fitting[asked].map(id => copy catalog.record(id)).sorted_by(record => record.key[..])
  questions.ambiguity(cell, choices, shown, earlier_key, @topic(catalog, fitting, asked))
}

fn Row.topic(self, catalog: Catalog, fitting: [Candidates], asked: Size) -> Topic {
  proved require fitting.size == @named.size and asked < fitting.size
  claim @gives_topic(catalog, fitting, asked, result)

  Topic {
    asked: @named[asked].column.heading,
    facts: List.filled_by(@named.size, at => @named[at].fact(catalog, fitting[at], at == asked)),
    context: @context.folded(),
  }
}

fn NamedCell.fact(self, catalog: Catalog, ids: Candidates, is_asked: Bool) -> Fact {
  claim @gives_fact(catalog, ids, is_asked, result)

  Fact {
    heading: @column.heading,
    collection: @column.collection,
    open_name: if is_asked or ids.size > 1 { @folded } else { none },
    keys: ids.map(id => catalog.record(id).key).sorted(),
  }
}
