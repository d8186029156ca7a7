// Suggests corrections. It goes by the catalog and the sheet as it's read, and never by answers.
part of corrector

// `text` is spelled as in the catalog, and `rows` has those of the question's rows that it fits.
// For a conflict, `heading` says which cell to change.
pub data Suggestion { text: Text, heading: Text?, rows: List<Size> }

const max_suggestions = 5

// Returns up to five suggestions, starting with those that fit the most rows. An ambiguous name has
// none.
pub fn Corrector.suggestions(edit self, question: Question) -> List<Suggestion>
    fails CorrectionError {
  match question.issue {
    :ambiguous(_) => []
    :unknown(collection, name) =>
      @for_unknown(collection, fold(name), @rows_by_linked_texts(question))
    :conflict(_) => @for_conflict(@rows_by_linked_texts(question))
  }
}

// Returns the correction that one of a question's suggestions makes, for just the rows that it
// fits.
pub fn Corrector.accept(self, question: Question, suggestion: Suggestion) -> Correction
    fails CorrectionError {
  @correct(question, suggestion.text, suggestion.heading, suggestion.rows)
}

// A row's texts in one group, and which of those cells a question finds fault with.
data Linked { group: Size, texts: List<Text>, asked: List<Size> }

// Sheets repeat themselves, so each combination of names is tried just once. An unknown name may be
// in several groups of a row.
type RowsByLinkedTexts = Map<List<Linked>, List<Size>>

fn Corrector.rows_by_linked_texts(self, question: Question) -> RowsByLinkedTexts
    fails CorrectionError {
  var by_texts = Map<List<Linked>, List<Size>>()
  for row in question.rows {
    cells = @spots(question.issue, row).chunks_by(spot => spot.group).map(spots => Linked {
      group: spots[0].group,
      texts: @groups[spots[0].group].columns.map(placed => Text(@sheet.text(row, placed.place))),
      asked: spots.map(spot => spot.member),
    })

    by_texts.get_or_insert(cells, []).push(row)
  }

  by_texts
}

fn Corrector.trial(self, linked: Linked, tried: [Size]) -> Trial? {
  Trial.new(@catalog, @groups[linked.group], linked.texts, tried)
}

// A folded name that's a few edits from an unknown one, and the records that go by it.
data Near { name: Text, edits: Size, ids: Candidates }

fn Corrector.near_names(edit self, collection: Str, folded: Str) -> List<Near> {
  catalog = @catalog
  index = @indexes.get_or_insert_by(collection, () => NameIndex.new(catalog.names_in(collection)))
  limit = if folded.char_count() < 5 { 1 } else { 2 }
  index.near(folded, limit)
    .map((name, edits) => Near { name, edits, ids: catalog.named(collection, name) })
}

fn Corrector.for_unknown(
  edit self,
  collection: Str,
  folded: Str,
  by_texts: RowsByLinkedTexts,
) -> List<Suggestion> {
  near = @near_names(collection, folded)
  pool = Pool.new(near, by_texts.size)
  var fitted = List.filled(near.size, List<Size>())
  var known = Map<(Size, Outline), Set<Size>>()
  for groups, rows in by_texts {
    fitting = groups.map(linked => {
      trial = @trial(linked, linked.asked) else return Set<Size>()
      copy known.get_or_insert_by(
        (linked.group, trial.outline()),
        () => names_that_fit(trial, near, pool),
      )
    })

    for at in fitting[0] {
      if fitting[1..].all(others => others.has(at)) { fitted[at].extend(rows) }
    }
  }

  List<Size>
    .filled_by(near.size, at => at)
    .filter(at => not fitted[at].is_empty())
    .sorted_by(at => (-fitted[at].size, near[at].edits, near[at].name[..]))
    .first_items(max_suggestions)
    .map(at => Suggestion {
      text: @catalog.spelling(collection, near[at].name),
      heading: none,
      rows: fitted[at].sorted(),
    })
}

// A name like "Unit 1234" is near to hundreds, so their records are tried in a row all at once.
// `names_of` has the positions of each record's names. `apart` has those of the names that are left
// out, since they have so many namesakes that they're quicker to try alone.
data Pool { ids: Candidates, names_of: Map<Id, List<Size>>, apart: List<Size> }

// Trying a name alone in one row takes about as long as pooling this many records.
const records_per_trial = 10

fn Pool.new(near: [Near], row_count: Size) -> Pool {
  var names_of = Map<Id, List<Size>>(), apart = List<Size>()
  for at, each in near {
    if each.ids.size > records_per_trial * row_count {
      apart.push(at)
    } else {
      for id in each.ids { names_of.get_or_insert(id, []).push(at) }
    }
  }

  Pool { ids: Frozen.of(Set.of(names_of.keys())), names_of, apart }
}

// Returns positions in `near`.
fn names_that_fit(trial: Trial, near: [Near], pool: Pool) -> Set<Size> {
  var found = Set<Size>()
  for id in trial.fitting(pool.ids) { found.extend(pool.names_of[id]) }

  // The pool may have given two cells different names, but a correction gives them the same.
  if trial.tried.size > 1 {
    found.retain(at => not trial.fitting(near[at].ids).is_empty())
  }

  found.extend(pool.apart.filter(at => not trial.fitting(near[at].ids).is_empty()))
  found
}

fn Corrector.for_conflict(edit self, by_texts: RowsByLinkedTexts) -> List<Suggestion> {
  // These go by their column's position in the layout, and their folded name.
  var found = Map<(Size, Text), Suggestion>()
  for groups, rows in by_texts {
    [linked] = groups else panic("a conflict's cells are linked")
    for member in linked.asked {
      id = @only_record(linked, member) else continue
      text = @catalog.record(id).name
      name = fold(text)
      if name.is_empty() { continue }

      placed = @groups[linked.group].columns[member]
      fresh = Suggestion { text, heading: placed.column.heading, rows: [] }
      found.get_or_insert((placed.index, name), fresh).rows.extend(rows)
    }
  }

  found.entry_list()
    .sorted_by(each => (-each.value.rows.size, each.key.0, each.key.1[..]))
    .first_items(max_suggestions)
    .map(each => Suggestion { ..each.value, rows: each.value.rows.sorted() })
}

// Returns the record that would fit a cell, if its whole collection has just one.
fn Corrector.only_record(edit self, linked: Linked, member: Size) -> Id? {
  trial = try @trial(linked, [member])
  gap = (linked.group, trial.outline())
  if @only_records.get(gap) is some(known) { return known }

  collection = @groups[linked.group].columns[member].column.collection
  if not @all_ids.has(collection) { @all_ids[collection] = @catalog.ids_in(collection) }

  id = solver.only(trial.fitting(@all_ids[collection]))
  @only_records[gap] = id
  id
}
