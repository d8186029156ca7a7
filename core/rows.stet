// Reads the cells that one row has in one group of linked columns.
import ./answers { AnswerBook, Fact, Topic }
import ./catalog { Catalog }
import ./layout { Column, Group, ties_among }
import ./names { fold }
import ./pairs { Id }
import ./questions { Ambiguity, Issue, Typed }
import ./solver { Candidates, Tie }

// A cell is `open` if it has a name that couldn't be resolved. Its row is then in a question.
pub type Cell = blank | key(Text) | open

// There's a cell for each of the group's columns.
pub data Outcome { cells: List<Cell>, issues: List<Issue> }

// The cells that aren't blank. `plain` has those that are just context.
data Row { named: List<Named>, plain: List<Typed> }

// `member` is the column's position in the group.
data Named { member: Size, column: read Column, text: Str, folded: Text }

// `texts` comes from `Group.texts`.
pub fn read_row(catalog: Catalog, group: Group, book: AnswerBook, texts: [Str]) -> Outcome {
  claim result.cells.size == group.columns.size

  // Two keys are never given out unless their link holds between them.
  claim every tie in group.ties {
    if result.cells.get(tie.from) is some(:key(from_key))
        and result.cells.get(tie.to) is some(:key(to_key)) {
      any source: Id, target: Id {
        tie.pairs.has(source, target)
          and catalog.has_key(source, from_key)
          and catalog.has_key(target, to_key)
      }
    }
  }

  // No name is left open without a question.
  claim if result.cells.has(:open) { not result.issues.is_empty() }

  // Until something is answered, a name gets a key just when exactly one candidate fits.
  spec typed = Row.new(group, texts)
  spec offered = typed.candidates(catalog)
  spec links = ties_among(group.ties, typed.members())
  claim every member, cell in result.cells {
    if book.is_empty() and typed.members().find(member) is some(at) {
      match cell {
        :key(key) => any id: Id {
          fits_alone(at, id, offered, links) and catalog.has_key(id, key)
        }
        :open => every id: Id { not fits_alone(at, id, offered, links) }
        :blank => false
      }
    }
  }

  row = Row.new(group, texts)
  members = row.members()
  candidates = row.candidates(catalog)
  var issues = List<Issue>()
  for at, cell in row.named {
    if candidates[at].is_empty() { issues.push(:unknown(cell.column.collection, cell.text)) }
  }

  if not issues.is_empty() { return Outcome { cells: all_open(group, members), issues } }

  // A link to a blank cell asks nothing of the other end.
  ties = ties_among(group.ties, members)
  fitting = row.narrow(catalog, book, candidates, ties)
  if fitting.any(ids => ids.is_empty()) {
    return Outcome { cells: all_open(group, members), issues: [row.conflict(candidates, ties)] }
  }

  prove every at in 0..fitting.size {
    if book.is_empty() and fitting[at].size > 1 {
      every id: Id { not fits_alone(at, id, candidates, ties) }
    }
  } by {
    spec ids = fitting[at].keys()
    prove ids[0] != ids[1] and fitting[at].has(ids[0]) and fitting[at].has(ids[1])
  }

  if cell_to_ask(fitting) is some(asked) {
    issues.push(:ambiguous(row.ambiguity(catalog, fitting, asked)))
  }

  cells = List.filled_by(group.columns.size, member => {
    at = members.find(member) else return Cell.blank
    id = solver.only(fitting[at]) else return Cell.open
    Cell.key(catalog.record(id).key)
  })

  Outcome { cells, issues }
}

spec fn fits_alone(cell: Int, id: Id, candidates: [Candidates], ties: [Tie]) -> Bool {
  solver.fits(cell, id, candidates, ties) and every other: Id {
    other == id or not solver.fits(cell, other, candidates, ties)
  }
}

fn all_open(group: Group, members: [Size]) -> List<Cell> {
  List.filled_by(group.columns.size, member => if members.has(member) { :open } else { :blank })
}

// Returns the candidates that fit both the row and the answers that were given for it.
fn Row.narrow(
  self,
  catalog: Catalog,
  book: AnswerBook,
  candidates: [Candidates],
  ties: [Tie],
) -> List<Candidates> {
  claim result.size == candidates.size and solver.keeps_ties(result, ties)

  // No answer brings back a record that the row rules out.
  claim every at in 0..result.size {
    every id in result[at] { solver.fits(at, id, candidates, ties) }
  }

  // Answers about other names or other contexts change nothing.
  spec unaided = solver.fitting(candidates, ties)
  claim identical(result, unaided)
    or (cell_to_ask(unaided) is some(asked)
      and book.key_for(@topic(catalog, unaided, asked)) is not none)

  claim if book.is_empty() {
    every at in 0..result.size {
      every id: Id {
        if solver.fits(at, id, candidates, ties) { result[at].has(id) }
      }
    }
  }

  claim every reading: List<Id> {
    if book.is_empty() and solver.is_reading(reading, candidates, ties) {
      every at in 0..result.size { result[at].has(reading[at]) }
    }
  }

  var fitting = solver.fitting(candidates, ties)

  // An answer becomes part of the context, in which the next name is looked up.
  while cell_to_ask(fitting) is some(asked) {
    key = book.key_for(@topic(catalog, fitting, asked)) else break
    id = fitting[asked].keys().first_where(id => catalog.record(id).key == key)
      else panic("an answer is one of its topic's choices")
    fitting = solver.fitting(solver.pinned(fitting, asked, id), ties)
  }

  fitting
}

fn Row.new(group: Group, texts: [Str]) -> Row {
  var row = Row { named: [], plain: [] }
  for member, text in texts {
    folded = fold(text)
    if folded.is_empty() { continue }
    if member < group.columns.size {
      row.named.push(Named { member, column: group.columns[member].column, text, folded })
    } else {
      row.plain.push(Typed { heading: group.context.key_at(member - group.columns.size), text })
    }
  }

  row
}

fn Row.members(self) -> List<Size> { @named.map(cell => cell.member) }

fn Row.candidates(self, catalog: Catalog) -> List<Candidates> {
  @named.map(cell => catalog.named(cell.column.collection, cell.folded))
}

fn Named.typed(self) -> Typed { Typed { heading: @column.heading, text: @text } }

// Names just the cells that are to blame, so that rows which differ elsewhere share the question.
fn Row.conflict(self, candidates: [Candidates], ties: [Tie]) -> Issue {
  broken = solver.conflicting_ties(candidates, ties)
  var blamed = List<Typed>()
  for at, cell in @named {
    if broken.any(tie => tie.touches(at)) { blamed.push(cell.typed()) }
  }

  :conflict(blamed)
}

// Returns the first cell that has the most candidates, unless every cell is settled. If there's a
// cell whose answer always settles all the others, as a team's settles its department, so does
// this one's.
fn cell_to_ask(fitting: [Candidates]) -> Size? {
  most = try fitting.map(ids => ids.size).max()
  if most > 1 { fitting.find_where(ids => ids.size == most) } else { none }
}

fn Row.ambiguity(self, catalog: Catalog, fitting: [Candidates], asked: Size) -> Ambiguity {
  var context = @named.map(cell => cell.typed()) + @plain
  cell = context.remove(asked)
  choices = fitting[asked].map(id => copy catalog.record(id)).sorted_by(record => record.key[..])
  questions.ambiguity(cell, choices, context, @topic(catalog, fitting, asked))
}

fn Row.topic(self, catalog: Catalog, fitting: [Candidates], asked: Size) -> Topic {
  // No cell is left out, and a settled cell is there as its own key.
  claim result.facts.size == @named.size and result.plain.size == @plain.size
  claim every at, fact in result.facts {
    fact.heading == @named[at].column.heading
      and fact.keys.size == fitting[at].size
      and every id in fitting[at] {
        any key in fact.keys { catalog.has_key(id, key) }
      }
  }

  Topic {
    asked: @named[asked].column.heading,
    facts: List.filled_by(@named.size, at => @named[at].fact(catalog, fitting[at])),
    plain: @plain.map(cell => (cell.heading, fold(cell.text))),
  }
}

fn Named.fact(self, catalog: Catalog, ids: Candidates) -> Fact {
  Fact {
    heading: @column.heading,
    collection: @column.collection,
    open_name: if ids.size > 1 { @folded } else { none },
    keys: ids.map(id => catalog.record(id).key).sorted(),
  }
}
