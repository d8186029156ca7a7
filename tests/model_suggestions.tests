// Compares suggestions with a model that types each name into each row.
import byname { Question }
import random
import ./worlds { World, collections, column_count, column_of, draw_world, word_of }

// A suggestion. `rank` is its edits for an unknown name, and its column for a conflict.
data Offer { word: Text, column: Int?, rank: Int, rows: List<Size> }

fn World.offers(self, question: Question) -> List<Offer> {
  all: List<Offer> = match question.issue {
    :ambiguous(_) => []
    :unknown(collection, name) => @near_offers(question.rows, collection, word_of(name))
    :conflict(cells) => cells.flat_map(cell => @offers_at(question.rows, column_of(cell.heading)))
  }

  copy all
    .filter(offer => not offer.rows.is_empty())
    .sorted_by(offer => (-offer.rows.size, offer.rank, offer.word[..]))
    .first_items(5)
}

fn World.words(self, column: Int) -> List<Text> {
  Set.of(@records(column).flat_map(names => names)).keys()
}

fn World.near_offers(self, rows: [Size], collection: Str, unknown: Str) -> List<Offer> {
  limit = if compared(unknown).size < 5 { 1 } else { 2 }
  @words(@cells_holding(rows[0], collection, unknown)[0])
    .filter(word => is_within(compared(unknown), compared(word), limit))
    .map(word => Offer {
      word,
      column: none,
      rank: if is_within(compared(unknown), compared(word), 1) { 1 } else { 2 },
      rows: rows.filter(row => @fits(row, @cells_holding(row, collection, unknown), word)),
    })
}

// Each of a word's spellings has a space after its first letter.
fn compared(word: Str) -> Text { "{word[..1]} {word[1..]}" }

// allow(may-not-terminate): each level shortens a text.
fn is_within(a: [u8], b: [u8], edits: Int) -> Bool {
  if edits < 0 or a.is_empty() or b.is_empty() { return a.size + b.size <= edits }
  is_swapped = a.size > 1 and b.size > 1 and a[0] == b[1] and a[1] == b[0]
  is_within(a[1..], b[1..], if a[0] == b[0] { edits } else { edits - 1 })
    or is_within(a[1..], b, edits - 1)
    or is_within(a, b[1..], edits - 1)
    or is_swapped and is_within(a[2..], b[2..], edits - 1)
}

fn World.fits(self, row: Int, columns: [Int], word: Str) -> Bool {
  var trial = World { ..self, rows: [@rows[row]] }
  for at in 0..column_count {
    if columns.has(at) {
      trial.rows[0][at] = word
    } else if not @words(at).has(@rows[row][at]) {
      trial.rows[0][at] = ""
    }
  }

  columns.all(at => not trial.readings(0, at).is_empty())
}

fn World.offers_at(self, rows: [Size], column: Int) -> List<Offer> {
  var trial = copy self
  for edit names in trial.names[@columns[column].collection] { names.push("anyone") }
  for edit cells in trial.rows { cells[column] = "anyone" }

  var by_word = Map<Text, List<Size>>()
  for row in rows {
    keys = Set.of(trial.readings(row, column).filter_map(reading => reading[column])).keys()
    if keys is [key] {
      by_word.get_or_insert(@records(column)[key][0], []).push(row)
    }
  }

  by_word.map((word, fitted) => Offer { word, column, rank: column, rows: fitted })
}

fn draw_word(edit rng: random.Rng) -> Text {
  List.filled_by(2 + rng.below(4), _ => ["n", "0", "1"][rng.below(3)]).join("")
}

test "every question's suggestions agree with the model, and can be taken" (seed: u32) {
  var rng = random.new(seed)
  var world = draw_world(edit rng)
  world.rows.truncate(12)
  for _ in 0..rng.below(60) {
    edit records = world.names[rng.below(collections.size)]
    records[rng.below(records.size)].insert(rng.below(2), draw_word(edit rng))
  }

  typos = List.filled_by(2, _ => draw_word(edit rng))
  for edit cells in world.rows {
    for _ in 0..rng.below(3) { cells[rng.below(column_count)] = typos[rng.below(2)] }
  }

  for _ in 0..each(0, 2) { world.add_blank_word(edit rng) }

  job = world.job()
  var corrector = job.corrector()
  for question in job.report().questions {
    suggestions = corrector.suggestions(question)
    expect suggestions.map(
      each => (word_of(each.text), each.heading.map(text => column_of(text)), each.rows)
    ) == world.offers(question).map(offer => (offer.word, offer.column, offer.rows))
    for each in suggestions { expect corrector.accept(question, each).text == each.text }
  }
}
