// Reads the cells that one row has in one group of linked columns.
import ./answers { AnswerBook, Fact, Topic }
import ./catalog { Catalog }
import ./layout { Column, Group, Link, ties_among }
import ./names { fold }
import ./pairs { Id }
import ./questions { Ambiguity, Issue, Typed }
import ./rules { Line, Meaning }
import ./solver { Candidates, Tie }

part proofs/lines

// A cell is `open` if it has a name that couldn't be resolved. Its row is then in a question.
pub type Cell = blank | key(Text) | open

// There's a cell for each of the group's columns.
pub data Outcome { cells: List<Cell>, issues: List<Issue> }

// The cells that aren't blank. `plain` has those that are just context.
data Row { named: List<Named>, plain: List<Typed> }

// `member` is the column's position in the group.
data Named { member: Size, column: read Column, text: Str, folded: Text }

// `texts` comes from `Group.texts`.
pub fn read_row(catalog: Catalog, group: Group, book: AnswerBook, texts: [Str]) -> Outcome {
  proved require group.has_distinct_headings()
  claim result.cells.size == group.columns.size

  claim every line: Line {
    if identical(line.catalog, catalog) and is_part_of(line, group, book, texts) {
      result.is_right(line, group)
    }
  }

  // No name is left open without a question.
  claim if result.cells.has(:open) { not result.issues.is_empty() }

  row = Row.new(group, texts)

  // A link to a blank cell asks nothing of the other end.
  ties = ties_among(group.ties, row.members())
  candidates = row.candidates(catalog)
  Outcome { cells, issues } = take row.read(catalog, book, candidates, ties)
  spec named = cells
  outcome = Outcome { cells: row.with_blanks(cells, group.columns.size), issues }
  prove every line: Line {
    if identical(line.catalog, catalog) and is_part_of(line, group, book, texts) {
      outcome.is_right(line, group)
    }
  } by {
    outcome_is_right(line, group, texts, row, book, candidates, ties, named, outcome)
  }

  outcome
}

// The outcome has a cell for each of the row's names.
fn Row.read(
  self,
  catalog: Catalog,
  book: AnswerBook,
  candidates: [Candidates],
  ties: [Tie],
) -> Outcome {
  proved require @has_distinct_headings()
  proved require candidates.size == @named.size and have_own_keys(catalog, candidates)
  claim result.cells.size == @named.size
  claim every at, cell in result.cells { @is_right(catalog, book, candidates, ties, at, cell) }
  claim keys_keep_ties(catalog, candidates, ties, result.cells)
  claim if result.cells.has(:open) { not result.issues.is_empty() }
  claim every issue in result.issues { @is_fair(catalog, book, candidates, ties, issue.topic()) }

  var issues = List<Issue>()
  for at, cell in @named {
    if candidates[at].is_empty() { issues.push(:unknown(cell.column.collection, cell.text)) }
  }

  if not issues.is_empty() {
    return Outcome { cells: List.filled(@named.size, Cell.open), issues }
  }

  fitting = @narrow(catalog, book, candidates, ties)
  if fitting.any(ids => ids.is_empty()) {
    return Outcome {
      cells: List.filled(@named.size, Cell.open),
      issues: [@conflict(candidates, ties)],
    }
  }

  if cell_to_ask(fitting) is some(asked) {
    issues.push(:ambiguous(@ambiguity(catalog, fitting, asked)))
  }

  cells = fitting.map(ids => cell_for(catalog, ids))
  prove every at, cell in cells { @is_right(catalog, book, candidates, ties, at, cell) } by {
    narrowed_cell_is_right(self, catalog, book, candidates, ties, fitting, at, cell)
  }

  Outcome { cells, issues }
}

fn cell_for(catalog: Catalog, ids: Candidates) -> Cell {
  claim result.stands_for(catalog, ids)

  id = solver.only(ids) else return :open
  :key(catalog.record(id).key)
}

fn Row.with_blanks(self, take cells: List<Cell>, column_count: Size) -> List<Cell> {
  members = @members()
  List.filled_by(column_count, member => cells[members.find(member) else return Cell.blank])
}

spec fn Cell.stands_for(self, catalog: Catalog, ids: Candidates) -> Bool {
  if solver.only(ids) is some(id) {
    self is :key(key) and catalog.has_key(id, key)
  } else {
    self is :open
  }
}

proof fn narrowed_cell_is_right(
  row: Row,
  catalog: Catalog,
  book: AnswerBook,
  candidates: [Candidates],
  ties: [Tie],
  fitting: [Candidates],
  at: Size,
  cell: Cell,
) {
  require row.narrows_to(catalog, book, candidates, ties, fitting)
  require at < fitting.size, not fitting[at].is_empty(), cell.stands_for(catalog, fitting[at])
  claim row.is_right(catalog, book, candidates, ties, at, cell)

  spec ids = fitting[at].keys()
  if ids.size > 1 {
    prove ids[0] != ids[1] and fitting[at].has(ids[0]) and fitting[at].has(ids[1])
  }

  unfold row.is_right(catalog, book, candidates, ties, at, cell)
}

// A key fits, and any other record that fits was ruled out by an answer. A name is only left open
// if no record fits, or several do.
spec fn Row.is_right(
  self,
  catalog: Catalog,
  book: AnswerBook,
  candidates: [Candidates],
  ties: [Tie],
  at: Int,
  cell: Cell,
) -> Bool {
  opaque
  match cell {
    :key(key) => any id: Id {
      catalog.has_key(id, key)
        and solver.fits(at, id, candidates, ties)
        and every reading: List<Id> {
          if solver.is_reading(reading, candidates, ties) {
            reading.get(at) == id or @rules_out(catalog, book, reading)
          }
        }
    }
    :open => every id: Id { not fits_alone(at, id, candidates, ties) }
    :blank => false
  }
}

spec fn keys_keep_ties(
  catalog: Catalog,
  candidates: [Candidates],
  ties: [Tie],
  cells: [Cell],
) -> Bool {
  cells.size == candidates.size and every tie in ties {
    if cells.get(tie.from) is some(:key(from_key)) and cells.get(tie.to) is some(:key(to_key)) {
      any source: Id, target: Id {
        tie.pairs.has(source, target)
          and candidates[tie.from].has(source)
          and catalog.has_key(source, from_key)
          and candidates[tie.to].has(target)
          and catalog.has_key(target, to_key)
      }
    }
  }
}

// The question hasn't been answered, and has the row's context as the earlier answers left it.
// An issue that has no topic is only raised if there's no reading.
spec fn Row.is_fair(
  self,
  catalog: Catalog,
  book: AnswerBook,
  candidates: [Candidates],
  ties: [Tie],
  question: Topic?,
) -> Bool {
  opaque
  topic = question
    else return every reading: List<Id> { not solver.is_reading(reading, candidates, ties) }
  book.key_for(topic) is none and any fitting: List<Candidates>, asked: Size {
    @narrows_to(catalog, book, candidates, ties, fitting)
      and @has_topic(catalog, fitting, asked, topic)
  }
}

// All that's kept fits the row, and a reading is only lost if an answer rules it out.
spec fn Row.narrows_to(
  self,
  catalog: Catalog,
  book: AnswerBook,
  candidates: [Candidates],
  ties: [Tie],
  fitting: [Candidates],
) -> Bool {
  fitting.size == candidates.size
    and (every at in 0..fitting.size {
      every id in fitting[at] { solver.fits(at, id, candidates, ties) }
    })
    and every reading: List<Id> {
      if solver.is_reading(reading, candidates, ties) {
        is_within(reading, fitting) or @rules_out(catalog, book, reading)
      }
    }
}

// A person was asked about one of these names, in a context that this reading shares, and chose
// another record.
spec fn Row.rules_out(self, catalog: Catalog, book: AnswerBook, reading: [Id]) -> Bool {
  opaque
  any fitting: List<Candidates>, asked: Size, topic: Topic {
    @has_topic(catalog, fitting, asked, topic)
      and is_within(reading, fitting)
      and asked < reading.size
      and book.key_for(topic) is some(key)
      and not catalog.has_key(reading[asked], key)
  }
}

spec fn is_within(reading: [Id], cells: [Candidates]) -> Bool {
  reading.size == cells.size and every at in 0..cells.size { cells[at].has(reading[at]) }
}

// The topic asks about this open cell. It has all of the row's other cells, under their headings.
spec fn Row.has_topic(
  self,
  catalog: Catalog,
  fitting: [Candidates],
  asked: Size,
  topic: Topic,
) -> Bool {
  opaque
  asked < @named.size
    and fitting.size == @named.size
    and fitting[asked].size > 1
    and topic.asked == @named[asked].column.heading
    and topic.facts.size == @named.size
    and (every at, cell in @named { cell.has_fact(catalog, fitting[at], topic.facts[at]) })
    and topic.plain.size == @plain.size
    and every at, cell in @plain {
      topic.plain[at].0 == cell.heading and topic.plain[at].1 == fold(cell.text)
    }
}

spec fn Named.has_fact(self, catalog: Catalog, ids: Candidates, fact: Fact) -> Bool {
  fact.heading == @column.heading
    and fact.collection == @column.collection
    and (if ids.size > 1 { fact.open_name == @folded } else { fact.open_name is none })
    and fact.keys.size == ids.size
    and (every id in ids {
      any key in fact.keys { catalog.has_key(id, key) }
    })
    and every key in fact.keys {
      any id in ids { catalog.has_key(id, key) }
    }
}

// No two of a cell's candidates have the same key.
spec fn have_own_keys(catalog: Catalog, cells: [Candidates]) -> Bool {
  every ids in cells {
    every id in ids {
      every other in ids { id == other or catalog.key_of(id) != catalog.key_of(other) }
    }
  }
}

spec fn fits_alone(cell: Int, id: Id, candidates: [Candidates], ties: [Tie]) -> Bool {
  solver.fits(cell, id, candidates, ties) and every other: Id {
    other == id or not solver.fits(cell, other, candidates, ties)
  }
}

// Returns the candidates that fit both the row and the answers that were given for it.
fn Row.narrow(
  self,
  catalog: Catalog,
  book: AnswerBook,
  candidates: [Candidates],
  ties: [Tie],
) -> List<Candidates> {
  proved require candidates.size == @named.size and have_own_keys(catalog, candidates)
  claim result.size == candidates.size and solver.keeps_ties(result, ties)

  claim @narrows_to(catalog, book, candidates, ties, result)

  // Answers never turn a row that has a reading into a conflict.
  claim every reading: List<Id> {
    if solver.is_reading(reading, candidates, ties) {
      every ids in result { not ids.is_empty() }
    }
  }

  // No question is asked again once it's answered.
  claim if cell_to_ask(result) is some(asked) {
    book.key_for(@topic(catalog, result, asked)) is none
  }

  // Answers about other names or other contexts change nothing.
  spec unaided = solver.fitting(candidates, ties)
  claim identical(result, unaided)
    or (cell_to_ask(unaided) is some(asked)
      and book.key_for(@topic(catalog, unaided, asked)) is not none)

  var fitting = solver.fitting(candidates, ties)

  // An answer becomes part of the context, in which the next name is looked up.
  while cell_to_ask(fitting) is some(asked) {
    invariant @narrows_to(catalog, book, candidates, ties, fitting)
    invariant solver.is_narrowed(fitting, ties)
    invariant every reading: List<Id> {
      if solver.is_reading(reading, candidates, ties) {
        every ids in fitting { not ids.is_empty() }
      }
    }

    topic = @topic(catalog, fitting, asked)
    key = book.key_for(topic) else break
    id = fitting[asked].keys().first_where(id => catalog.record(id).key == key)
      else panic("an answer is one of its topic's choices")
    prove every reading: List<Id> {
      if is_within(reading, fitting) and reading[asked] != id { @rules_out(catalog, book, reading) }
    } by {
      prove candidates[asked].has(id) and candidates[asked].has(reading[asked])
      prove not catalog.has_key(reading[asked], key)
      unfold @rules_out(catalog, book, reading)
    }

    fitting = solver.fitting_with(fitting, asked, id, ties)
  }

  fitting
}

fn Row.new(group: Group, texts: [Str]) -> Row {
  claim result.is_from(group, texts)

  var row = Row { named: [], plain: [] }
  for member, text in texts {
    invariant row.is_from(group, texts[..member])

    folded = fold(text)
    if folded.is_empty() { continue }
    if member < group.columns.size {
      row.named.push(Named { member, column: group.columns[member].column, text, folded })
    } else {
      row.plain.push(Typed { heading: group.context.key_at(member - group.columns.size), text })
    }
  }

  row
}

fn Row.members(self) -> List<Size> { @named.map(cell => cell.member) }

fn Row.candidates(self, catalog: Catalog) -> List<Candidates> {
  claim @has_candidates(catalog, result)

  @named.map(cell => catalog.named(cell.column.collection, cell.folded))
}

fn Named.typed(self) -> Typed { Typed { heading: @column.heading, text: @text } }

// Names just the cells that are to blame, so that rows which differ elsewhere share the question.
fn Row.conflict(self, candidates: [Candidates], ties: [Tie]) -> Issue {
  broken = solver.conflicting_ties(candidates, ties)
  var blamed = List<Typed>()
  for at, cell in @named {
    if broken.any(tie => tie.touches(at)) { blamed.push(cell.typed()) }
  }

  :conflict(blamed)
}

// Returns the first cell that has the most candidates, unless every cell is settled. If there's a
// cell whose answer always settles all the others, as a team's settles its department, so does
// this one's.
fn cell_to_ask(fitting: [Candidates]) -> Size? {
  claim if result is some(asked) {
    asked < fitting.size and fitting[asked].size > 1
  } else {
    every ids in fitting { ids.size <= 1 }
  }

  most = try fitting.map(ids => ids.size).max()
  if most > 1 { fitting.find_where(ids => ids.size == most) } else { none }
}

fn Row.ambiguity(self, catalog: Catalog, fitting: [Candidates], asked: Size) -> Ambiguity {
  proved require fitting.size == @named.size and asked < fitting.size and fitting[asked].size > 1
  proved require @has_distinct_headings()
  claim identical(Issue.ambiguous(result).topic(), @topic(catalog, fitting, asked))
  claim Issue.ambiguous(result).topic() is some(topic)
    and @has_topic(catalog, fitting, asked, topic)

  var context = @named.map(cell => cell.typed()) + @plain
  cell = context.remove(asked)
  choices = fitting[asked].map(id => copy catalog.record(id)).sorted_by(record => record.key[..])
  questions.ambiguity(cell, choices, context, @topic(catalog, fitting, asked))
}

fn Row.topic(self, catalog: Catalog, fitting: [Candidates], asked: Size) -> Topic {
  proved require fitting.size == @named.size and asked < fitting.size and fitting[asked].size > 1
  claim @has_topic(catalog, fitting, asked, result)

  Topic {
    asked: @named[asked].column.heading,
    facts: List.filled_by(@named.size, at => @named[at].fact(catalog, fitting[at])),
    plain: @plain.map(cell => (cell.heading, fold(cell.text))),
  }
}

fn Named.fact(self, catalog: Catalog, ids: Candidates) -> Fact {
  claim @has_fact(catalog, ids, result)

  Fact {
    heading: @column.heading,
    collection: @column.collection,
    open_name: if ids.size > 1 { @folded } else { none },
    keys: ids.map(id => catalog.record(id).key).sorted(),
  }
}

spec fn Row.has_distinct_headings(self) -> Bool {
  every later in 0..@named.size {
    every earlier in 0..later {
      @named[earlier].column.heading != @named[later].column.heading
    }
  }
}

// The row has each text that isn't blank, under its own heading, and nothing else.
spec fn Row.is_from(self, group: Group, texts: [Str]) -> Bool {
  (every later in 0..@named.size {
    every earlier in 0..later { @named[earlier].member < @named[later].member }
  })
    and (every cell in @named {
      cell.member < min(group.columns.size, texts.size)
        and cell.column == group.columns[cell.member].column
        and cell.folded == fold(texts[cell.member])
        and not cell.folded.is_empty()
    })
    and (every cell in @plain {
      not fold(cell.text).is_empty() and any at, text in texts { is_plain(cell, group, at, text) }
    })
    and every at, text in texts {
      if not fold(text).is_empty() {
        if at < group.columns.size {
          any cell in @named { cell.member == at }
        } else {
          any cell in @plain { is_plain(cell, group, at, text) }
        }
      }
    }
}

spec fn is_plain(cell: Typed, group: Group, at: Int, text: Str) -> Bool {
  cell.text == text and group.context.keys().get(at - group.columns.size) == cell.heading
}

spec fn Row.has_candidates(self, catalog: Catalog, candidates: [Candidates]) -> Bool {
  candidates.size == @named.size and every at, cell in @named {
    (every id: Id {
      candidates[at].has(id) == catalog.goes_by(cell.column.collection, id, cell.folded)
    })
      and every id in candidates[at] {
        catalog.key_of(id) is some(key) and catalog.find(cell.column.collection, key) == id
      }
  }
}

// The group, the book and the texts were made from this line.
internal spec fn is_part_of(line: Line, group: Group, book: AnswerBook, texts: [Str]) -> Bool {
  group.follows(line.layout, line.catalog, line.header)
    and book.is_of(line.answers)
    and group.has_texts(line.texts, texts)
}

internal spec fn Outcome.is_right(self, line: Line, group: Group) -> Bool {
  line.are_right(group.columns.map(placed => placed.index), @cells)
    and every issue in @issues { line.is_fair(issue.topic()) }
}
