// Reads the cells that one row has in one group of linked columns.
import ./answers { AnswerBook, Fact, Topic }
import ./catalog { Catalog }
import ./layout { Column, Group, ties_among }
import ./names { fold }
import ./questions { Ambiguity, Issue, Typed }
import ./solver { Candidates, Tie }

// A cell is `open` if it has a name that couldn't be resolved. Its row is then in a question.
pub type Cell = blank | key(Text) | open

// There's a cell for each of the group's columns.
pub data Outcome { cells: List<Cell>, issues: List<Issue> }

// A cell that isn't blank. `member` is its column's position in the group.
data Filled { member: Size, column: read Column, text: Str, folded: Text }

// `texts` has what was typed in each of the group's columns.
pub fn read_row(catalog: Catalog, group: Group, book: AnswerBook, texts: [Str]) -> Outcome {
  var filled = List<Filled>(), cells = List.filled(texts.size, Cell.blank)
  for member, text in texts {
    folded = fold(text)
    if folded.is_empty() { continue }
    filled.push(Filled { member, column: group.columns[member].column, text, folded })
    cells[member] = :open
  }

  candidates = filled.map(cell => catalog.named(cell.column.collection, cell.folded))
  var issues = List<Issue>()
  for at, cell in filled {
    if candidates[at].is_empty() { issues.push(:unknown(cell.column.collection, cell.text)) }
  }

  if not issues.is_empty() { return Outcome { cells, issues } }

  // A link to a blank cell asks nothing of the other end.
  ties = ties_among(group.ties, filled.map(cell => cell.member))
  var fitting = solver.fitting(candidates, ties)
  if fitting.any(ids => ids.is_empty()) {
    return Outcome { cells, issues: [conflict(filled, candidates, ties)] }
  }

  // An answer becomes part of the context, in which the next name is looked up.
  while cell_to_ask(fitting) is some(asked) {
    key = book.key_for(topic(catalog, filled, fitting, asked)) else break
    id = fitting[asked].keys().first_where(id => catalog.record(id).key == key)
      else panic("an answer is one of its topic's choices")
    fitting = solver.fitting(solver.pinned(fitting, asked, id), ties)
  }

  for at, ids in fitting {
    if solver.only(ids) is some(id) { cells[filled[at].member] = :key(catalog.record(id).key) }
  }

  if cell_to_ask(fitting) is some(asked) {
    issues.push(:ambiguous(ambiguity(catalog, filled, fitting, asked)))
  }

  Outcome { cells, issues }
}

fn Filled.typed(self) -> Typed { Typed { heading: @column.heading, text: @text } }

// Names just the cells that are to blame, so that rows which differ elsewhere share the question.
fn conflict(filled: [Filled], candidates: [Candidates], ties: [Tie]) -> Issue {
  broken = solver.conflicting_ties(candidates, ties)
  var blamed = List<Typed>()
  for at, cell in filled {
    if broken.any(tie => tie.touches(at)) { blamed.push(cell.typed()) }
  }

  :conflict(blamed)
}

// Returns the first cell that has the most candidates, unless every cell is settled. If there's a
// cell whose answer always settles all the others, as a team's settles its department, so does
// this one's.
fn cell_to_ask(fitting: [Candidates]) -> Size? {
  most = try fitting.map(ids => ids.size).max()
  if most > 1 { fitting.find_where(ids => ids.size == most) } else { none }
}

fn ambiguity(catalog: Catalog, filled: [Filled], fitting: [Candidates], asked: Size) -> Ambiguity {
  var context = filled.map(cell => cell.typed())
  cell = context.remove(asked)
  choices = fitting[asked].map(id => copy catalog.record(id)).sorted_by(record => record.key[..])
  questions.ambiguity(cell, choices, context, topic(catalog, filled, fitting, asked))
}

fn topic(catalog: Catalog, filled: [Filled], fitting: [Candidates], asked: Size) -> Topic {
  facts = List.filled_by(filled.size, at => fact(catalog, filled[at], fitting[at]))
  Topic { asked: filled[asked].column.heading, facts }
}

fn fact(catalog: Catalog, cell: Filled, ids: Candidates) -> Fact {
  Fact {
    heading: cell.column.heading,
    collection: cell.column.collection,
    open_name: if ids.size > 1 { cell.folded } else { none },
    keys: ids.map(id => catalog.record(id).key).sorted(),
  }
}
