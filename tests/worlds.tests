// Small random worlds for the model's tests. They have shared names, aliases, blank cells, columns
// that share a collection, and links of up to three relations that form chains and rings.
//
// The model sees each name and heading as a plain word, such as "n1". The package gets them in
// various spellings, with the sheet's columns and the catalog's records shuffled.
import byname { Answer, Catalog, Column, Layout, Link, Report }
import random
import ./imports { Import }

pub const column_count = 4
const record_count = 4
pub const collections: List<Text> = ["k0", "k1", "k2", "k3"]

// The layout's columns come first, and the others hold no names.
pub const header: List<Text> = ["c0", "c1", "c2", "c3", "x0", "x1", "x2"]

// `names` has the records of each collection. A record's key is its position, and it goes by all
// its names. `disguise` is the seed for the spellings and the shuffles. `listed` has the columns in
// the layout's order.
pub data World {
  names: List<List<List<Text>>>,
  columns: List<ModelColumn>,
  links: List<ModelLink>,
  rows: List<List<Text>>,
  disguise: u32,
  blank_words: List<Text> = [],
  listed: List<Int> = [0, 1, 2, 3],
}

// `context` has positions in `header`.
pub data ModelColumn { collection: Int, context: List<Int> }
pub data ModelLink { from: Int, to: Int, steps: List<Step> }

// One relation of a link, which ends in the collection that it `reaches`.
pub data Step { reaches: Int, pairs: List<(Int, Int)> }

pub fn draw_world(edit rng: random.Rng) -> World {
  names = List.filled_by(collections.size, _ => List.filled_by(record_count, _ => {
    List.filled_by(1 + rng.below(2), _ => draw_name(edit rng))
  }))

  columns = List.filled_by(column_count, own => ModelColumn {
    collection: if rng.below(3) == 0 { rng.below(collections.size) } else { own },
    context: List.filled_by(max(0, rng.below(4) - 1), _ => draw_context(edit rng)),
  })

  links = List.filled_by(rng.below(6), _ => draw_link(edit rng, columns))
  World { names, columns, links, rows: draw_rows(edit rng), disguise: u32.wrap(rng.next()) }
}

fn draw_name(edit rng: random.Rng) -> Text { "n{rng.below(3)}" }

// Now and then, a column of names is given as context too.
fn draw_context(edit rng: random.Rng) -> Int {
  rng.between(if rng.below(4) == 0 { 0 } else { column_count }, header.size - 1)
}

fn draw_link(edit rng: random.Rng, columns: [ModelColumn]) -> ModelLink {
  source = rng.below(column_count)
  target = (source + 1 + rng.below(column_count - 1)) % column_count
  length = max(1, rng.below(4))

  // A long link's relations are sparse, or it would join every record to every other.
  density = if length == 1 { 2 + rng.below(3) } else { 2 }
  pairs = List.filled_by(record_count * record_count, n => (n / record_count, n % record_count))
  steps = List.filled_by(length, step => Step {
    reaches: if step == length - 1 {
      columns[target].collection
    } else {
      rng.below(collections.size)
    },
    pairs: pairs.filter(_ => rng.below(6) < density),
  })

  ModelLink { from: source, to: target, steps }
}

// Each row differs from the last by one cell or one swap, so that contexts are often nearly the
// same.
fn draw_rows(edit rng: random.Rng) -> List<List<Text>> {
  var row = List.filled_by(header.size, at => {
    if at < column_count { draw_name(edit rng) } else { draw_cell(edit rng, at) }
  })

  var rows = List<List<Text>>()
  for _ in 0..24 {
    at = rng.below(header.size)
    if at > column_count and rng.below(2) == 0 {
      row.swap(at - 1, at)
    } else {
      row[at] = draw_cell(edit rng, at)
    }

    rows.push(row)
  }

  rows
}

fn draw_cell(edit rng: random.Rng, at: Int) -> Text {
  if rng.below(if at < column_count { 5 } else { 2 }) == 0 { "" } else { draw_name(edit rng) }
}

// Returns the next import's sheet, which has the same rows in another order, some with a new cell.
pub fn World.with_later_sheet(self, edit rng: random.Rng) -> World {
  var later = World { ..self, disguise: u32.wrap(rng.next()) }
  rng.shuffle(edit later.rows)
  for edit row in later.rows {
    at = rng.below(header.size)
    if rng.below(2) == 0 { row[at] = draw_cell(edit rng, at) }
  }

  later
}

pub fn World.reorder_layout(edit self, edit rng: random.Rng) {
  @disguise = u32.wrap(rng.next())
  rng.shuffle(edit @listed)
  for edit column in @columns { rng.shuffle(edit column.context) }
}

pub fn World.as_listed(self, columns: [Int]) -> List<Int> { @listed.filter(at => columns.has(at)) }

// Adds a blank word, which may be a record's name, a repeat or itself blank. Some of the empty
// cells then hold it.
pub fn World.add_blank_word(edit self, edit rng: random.Rng) {
  word: Text = [draw_name(edit rng), "na", "na", ""][rng.below(4)]
  @blank_words.push(word)
  for edit row in @rows {
    for edit cell in row {
      if cell == "" and rng.below(2) == 0 { cell = word }
    }
  }
}

// Renames a record, gives one an alias, or adds or removes a pair of a relation.
pub fn World.change_catalog(edit self, edit rng: random.Rng) {
  if @links.is_empty() or rng.below(2) == 0 {
    collection = rng.below(collections.size)
    key = rng.below(record_count)
    if rng.below(2) == 0 { @names[collection][key].clear() }
    @names[collection][key].push(draw_name(edit rng))
  } else {
    link = rng.below(@links.size)
    step = rng.below(@links[link].steps.size)
    pair = (rng.below(record_count), rng.below(record_count))
    edit pairs = @links[link].steps[step].pairs
    if pairs.has(pair) { pairs.retain(other => other != pair) } else { pairs.push(pair) }
  }
}

// Takes a record out of use, or removes a pair of a relation.
pub fn World.shrink_catalog(edit self, edit rng: random.Rng) {
  if @links.is_empty() or rng.below(2) == 0 {
    collection = rng.below(collections.size)
    @names[collection][rng.below(record_count)] = ["gone"]
  } else {
    edit pairs = @links[rng.below(@links.size)].steps[0].pairs
    if not pairs.is_empty() { _ = pairs.remove(rng.below(pairs.size)) }
  }
}

// Spells a word in one of several ways, and always the same way in the same place.
fn World.spelled(self, word: Str, place: Int) -> Text {
  var rng = random.new(u64(@disguise) * 1000 + u64(place))
  if word == "" {
    return ["", " ", "\t\u{a0}", "\u{200b}", "\u{200f} \u{61c}"][rng.below(5)]
  }

  match rng.below(5) {
    0 => "{word[..1]} {word[1..]}"
    1 => "{word[..1].upper_ascii()} {word[1..]}"
    2 => " {word[..1]}\u{a0} {word[1..]}\t"
    3 => "\u{202a}{word[..1]}\u{2060} \u{2066}{word[1..]}\u{2069}\u{202c}\u{200e}"
    else => "\u{feff}{word[..1]}\u{ad} {word[1..]}\u{200b}"
  }
}

// Undoes `spelled`.
pub fn word_of(spelling: Str) -> Text {
  spelling.lower_ascii().bytes.filter(byte => byte.is_letter() or byte.is_digit()).utf8_lossy()
}

// Returns a cell as the package gets it.
pub fn World.typed(self, row: Int, column: Int) -> Text {
  @spelled(@rows[row][column], row * header.size + column)
}

fn World.shuffled(self, count: Size) -> List<Int> {
  var rng = random.new(@disguise), order = List<Int>.filled_by(count, at => at)
  rng.shuffle(edit order)
  order
}

// The report's rows have their cells in the model's order.
pub fn World.resolve(self, answers: [Answer]) -> Report {
  var report = Import { ..@job(), answers }.report()
  for edit cells in report.rows {
    for at, cell in copy cells { cells[@listed[at]] = cell }
  }

  report
}

pub fn World.job(self) -> Import {
  order = @shuffled(header.size)
  Import {
    catalog: @catalog(),
    layout: @layout(),
    header: order.map(at => @spelled(header[at], at)),
    rows: List.filled_by(@rows.size, row => order.map(at => @typed(row, at))),
  }
}

fn World.catalog(self) -> Catalog {
  var catalog = Catalog.new()
  for at, collection in collections {
    catalog.add_collection(collection)
    for key in @shuffled(record_count) {
      names = @names[at][key].map(name => @spelled(name, key))
      catalog.add_record(collection, "{key}", names[0])
      for alias in names[1..] { catalog.add_alias(collection, "{key}", alias) }
    }
  }

  for at, link in @links {
    var start = @columns[link.from].collection
    for position, step in link.steps {
      relation = relation_name(at, position)
      catalog.add_relation(relation, collections[start], collections[step.reaches])
      for (source, target) in step.pairs { catalog.relate(relation, "{source}", "{target}") }
      start = step.reaches
    }
  }

  catalog
}

fn World.layout(self) -> Layout {
  columns = @listed.map(at => Column {
    heading: @spelled(header[at], at + 2),
    collection: collections[@columns[at].collection],
    context: @columns[at].context.map(place => @spelled(header[place], at + place)),
  })

  links = List.filled_by(@links.size, at => Link {
    from: @spelled(header[@links[at].from], at),
    relation: relation_name(at, 0),
    then: List.filled_by(@links[at].steps.size - 1, step => relation_name(at, step + 1)),
    to: @spelled(header[@links[at].to], at + 1),
  })

  Layout { columns, links, blank_words: @blank_words.map(word => @spelled(word, 0)) }
}

fn relation_name(link: Int, step: Int) -> Text { "r{link}.{step}" }

// Returns the names of each record that a column's cells could mean.
pub fn World.records(self, column: Int) -> List<List<Text>> { @names[@columns[column].collection] }

// Returns a cell's word, unless it means a blank.
pub fn World.name(self, row: Int, column: Int) -> Text {
  word = @rows[row][column]
  is_name = @records(column).any(names => names.has(word))
  if is_name or not @blank_words.has(word) { word } else { "" }
}

pub fn World.linked_to(self, column: Int) -> List<Int> {
  var found: List<Int> = [column]
  for _ in 0..column_count {
    for link in @links {
      if found.has(link.from) or found.has(link.to) { found.extend([link.from, link.to]) }
    }
  }

  Set.of(found).keys().sorted()
}

// A reading has a record for each named cell that's linked to the column, and none for the others.
pub type Reading = List<Int?>

pub fn World.readings(self, row: Int, column: Int) -> List<Reading> {
  @readings_without_links(row, column).filter(reading => keeps(@links, reading))
}

pub fn World.readings_without_links(self, row: Int, column: Int) -> List<Reading> {
  var readings: List<Reading> = [List<Int?>.filled(column_count, none)]
  for at in @linked_to(column) {
    if @name(row, at) == "" { continue }
    var longer = List<Reading>()
    for key, names in @records(at) {
      if not names.has(@rows[row][at]) { continue }
      for reading in readings {
        var next = copy reading
        next[at] = key
        longer.push(next)
      }
    }

    readings = longer
  }

  readings
}

pub fn keeps(links: [ModelLink], reading: Reading) -> Bool {
  links.all(link => {
    source = reading[link.from] else return true
    target = reading[link.to] else return true
    reached_from(source, link).has(target)
  })
}

fn reached_from(source: Int, link: ModelLink) -> List<Int> {
  var reached: List<Int> = [source]
  for step in link.steps {
    reached = step.pairs.filter(pair => reached.has(pair.0)).map(pair => pair.1)
  }

  reached
}

pub fn column_of(heading: Str) -> Int {
  header.find(word_of(heading)) else panic("it's one of the columns")
}

pub fn World.cells_holding(self, row: Int, collection: Str, word: Str) -> List<Int> {
  List<Int>.filled_by(column_count, at => at).filter(at => {
    collections[@columns[at].collection] == collection and @rows[row][at] == word
  })
}
