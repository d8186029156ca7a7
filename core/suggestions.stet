// Suggests corrections. It goes by the catalog and the sheet as it's read, and never by answers.
part of corrector

// `text` is spelled as in the catalog, and `rows` has those of the question's rows that it fits.
pub data Suggestion { text: Text, rows: List<Size> }

const max_suggestions = 5

// Returns up to five suggestions, starting with those that fit the most rows. An ambiguous name has
// none.
pub fn Corrector.suggestions(edit self, question: Question) -> List<Suggestion>
    fails CorrectionError {
  :unknown(collection, name) = question.issue else return []
  near = @near_names(collection, fold(name))
  @spellings_for(question, collection, near)
}

// Returns the correction that one of a question's suggestions makes, for just the rows that it
// fits.
pub fn Corrector.accept(self, question: Question, suggestion: Suggestion) -> Correction
    fails CorrectionError {
  @correct(question, suggestion.text, rows: suggestion.rows)
}

// A row's texts in one group, and which of those cells a question is about.
data Linked { group: Size, texts: List<Str>, asked: List<Size> }

// Sheets repeat themselves, so each combination of names is tried just once. An unknown name may be
// in several groups of a row.
fn Corrector.rows_alike(self, question: Question) -> Map<List<Linked>, List<Size>>
    fails CorrectionError {
  from self

  var alike = Map<List<Linked>, List<Size>>()
  for row in question.rows {
    cells = @spots(question.issue, row).chunks_by(spot => spot.group).map(spots => Linked {
      group: spots[0].group,
      texts: @groups[spots[0].group].columns.map(placed => @sheet.text(row, placed.place)),
      asked: spots.map(spot => spot.member),
    })

    alike.get_or_insert(cells, []).push(row)
  }

  alike
}

// A folded name that's a few edits from an unknown one, and the records that go by it.
data Near { name: Text, edits: Size, ids: Candidates }

fn Corrector.near_names(edit self, collection: Str, folded: Str) -> List<Near> {
  catalog = @catalog
  index = @indexes.get_or_insert_by(collection, () => NameIndex.new(catalog.names_in(collection)))
  limit = if folded.char_count() < 5 { 1 } else { 2 }
  index.near(folded, limit)
    .map((name, edits) => Near { name, edits, ids: catalog.named(collection, name) })
}

fn Corrector.spellings_for(
  self,
  question: Question,
  collection: Str,
  near: [Near],
) -> List<Suggestion> fails CorrectionError {
  pool = Pool.new(near)
  var fitted = List.filled(near.size, List<Size>())
  for groups, rows in @rows_alike(question) {
    fitting = groups.map(linked => @names_that_fit(linked, near, pool))
    for at in fitting[0] {
      if fitting[1..].all(others => others.has(at)) { fitted[at].extend(rows) }
    }
  }

  List<Size>
    .filled_by(near.size, at => at)
    .filter(at => not fitted[at].is_empty())
    .sorted_by(at => (-fitted[at].size, near[at].edits, near[at].name[..]))
    .first_items(max_suggestions)
    .map(at => Suggestion {
      text: @catalog.spelling(collection, near[at].name),
      rows: fitted[at].sorted(),
    })
}

// The records of all the near names, and the positions of each one's names. A name like "Unit 1234"
// is near to hundreds, so they're tried in a row all at once.
data Pool { ids: Candidates, names_of: Map<Id, List<Size>> }

fn Pool.new(near: [Near]) -> Pool {
  var names_of = Map<Id, List<Size>>()
  for at, each in near {
    for id in each.ids { names_of.get_or_insert(id, []).push(at) }
  }

  Pool { ids: Frozen.of(Set.of(names_of.keys())), names_of }
}

// Returns positions in `near`.
fn Corrector.names_that_fit(self, linked: Linked, near: [Near], pool: Pool) -> Set<Size> {
  trial = Trial.new(@catalog, @groups[linked.group], linked.texts, linked.asked)
  var found = Set<Size>()
  for id in trial.fitting(pool.ids) { found.extend(pool.names_of[id]) }

  // The pool may have given two cells different names, but a correction gives them the same.
  if linked.asked.size > 1 {
    found.retain(at => not trial.fitting(near[at].ids).is_empty())
  }

  found
}
