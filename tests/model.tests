// Compares the package with a model that tries every reading of a row, in small random worlds. The
// worlds have shared names, aliases, blank cells, and links that form chains and rings.
import byname { Answer, Catalog, Cell, Column, Layout, Link, Report }
import random

const column_count = 4
const record_count = 4
const header: List<Text> = ["c0", "c1", "c2", "c3"]

// Each column has its own collection. A record's key is its position, and it goes by all its names.
data World { names: List<List<List<Text>>>, links: List<ModelLink>, rows: List<List<Text>> }
data ModelLink { from: Int, to: Int, pairs: List<(Int, Int)> }

fn draw_world(edit rng: random.Rng) -> World {
  var world = World { names: [], links: [], rows: [] }
  for _ in 0..column_count {
    world.names.push(List.filled_by(record_count, _ => {
      List.filled_by(1 + rng.below(2), _ => "n{rng.below(3)}")
    }))
  }

  for _ in 0..rng.below(6) {
    source = rng.below(column_count)
    target = (source + 1 + rng.below(column_count - 1)) % column_count
    density = 2 + rng.below(3)
    pairs = List.filled_by(record_count * record_count, n => (n / record_count, n % record_count))
    world.links.push(ModelLink {
      from: source,
      to: target,
      pairs: pairs.filter(_ => rng.below(6) < density),
    })
  }

  // Each row differs from the last in one cell, so that contexts are often nearly the same.
  var row = List.filled_by(column_count, _ => "n{rng.below(3)}")
  for _ in 0..10 {
    row[rng.below(column_count)] = if rng.below(5) == 0 { "" } else { "n{rng.below(3)}" }
    world.rows.push(row)
  }

  world
}

fn World.resolve(self, answers: [Answer]) -> Report {
  var catalog = Catalog.new(), layout = Layout { columns: [], links: [] }
  for column, records in @names {
    catalog.add_collection(header[column])
    layout.columns.push(Column { heading: header[column], collection: header[column] })
    for key, names in records {
      catalog.add_record(header[column], "{key}", names[0])
      for alias in names[1..] { catalog.add_alias(header[column], "{key}", alias) }
    }
  }

  for at, link in @links {
    catalog.add_relation("r{at}", header[link.from], header[link.to])
    for (source, target) in link.pairs { catalog.relate("r{at}", "{source}", "{target}") }
    layout.links.push(Link { from: header[link.from], relation: "r{at}", to: header[link.to] })
  }

  byname.resolve(catalog, layout, header, @rows, answers)
}

fn World.linked_to(self, column: Int) -> List<Int> {
  var found: List<Int> = [column]
  for _ in 0..column_count {
    for link in @links {
      if found.has(link.from) or found.has(link.to) { found.extend([link.from, link.to]) }
    }
  }

  Set.of(found).keys().sorted()
}

// A reading has a record for each named cell that's linked to the column, and none for the others.
type Reading = List<Int?>

fn World.readings(self, row: Int, column: Int) -> List<Reading> {
  var readings: List<Reading> = [List<Int?>.filled(column_count, none)]
  for at in @linked_to(column) {
    if @rows[row][at] == "" { continue }
    var longer = List<Reading>()
    for key, names in @names[at] {
      if not names.has(@rows[row][at]) { continue }
      for reading in readings {
        var next = copy reading
        next[at] = key
        longer.push(next)
      }
    }

    readings = longer
  }

  readings.filter(reading => @keeps_links(reading))
}

fn World.keeps_links(self, reading: Reading) -> Bool {
  @links.all(link => {
    source = reading[link.from] else return true
    target = reading[link.to] else return true
    link.pairs.has((source, target))
  })
}

fn keys_at(readings: [Reading], column: Int) -> List<Text> {
  Set.of(readings.filter_map(reading => reading[column])).map(key => "{key}").sorted()
}

fn World.expected_cell(self, readings: [Reading], row: Int, column: Int) -> Cell {
  if @rows[row][column] == "" { return :blank }
  [key] = keys_at(readings, column) else return :open
  :key(key)
}

// The linked cells, each as its record if it's settled, or else as its name and what still fits.
fn World.context(self, readings: [Reading], row: Int, column: Int) -> List<Text> {
  @linked_to(column).map(at => {
    keys = keys_at(readings, at)
    if keys.size > 1 { "{@rows[row][at]} {keys}" } else { "{keys}" }
  })
}

// An answer, as the model remembers it.
data Given { column: Int, context: List<Text>, key: Text }

fn World.readings_after(self, given: [Given], row: Int, column: Int) -> List<Reading> {
  var readings = @readings(row, column)
  while given.first_where(each => {
    @linked_to(column).has(each.column) and each.context == @context(readings, row, column)
  }) is some(answer) {
    readings = readings.filter(reading => reading[answer.column] == answer.key.to_int())
  }

  readings
}

fn World.check(self, report: Report, given: [Given]) {
  @check_complaints(report)

  var asked = Map<(Int, List<Text>), List<Int>>()
  for row, cells in report.rows {
    expect @keeps_links(cells.map(cell => if cell is :key(key) { key.to_int() } else { none }))
    expect cells.has(:open) == report.questions.any(question => question.rows.has(row))
    for column, cell in cells {
      readings = @readings_after(given, row, column)
      expect cell == @expected_cell(readings, row, column)
      if readings.size > 1 and @linked_to(column)[0] == column {
        asked.get_or_insert((column, @context(readings, row, column)), []).push(row)
      }
    }
  }

  // There's one question for each ambiguous context, with just its rows and just what fits.
  expect report.questions.count(question => question.issue is :ambiguous(_)) == asked.size
  for question in report.questions {
    :ambiguous(found) = question.issue else continue
    column = column_of(found.cell.heading)
    readings = @readings_after(given, question.rows[0], column)
    context = @context(readings, question.rows[0], column)
    expect asked.get((@linked_to(column)[0], context)) == question.rows
    expect found.choices.size > 1
    expect found.choices.map(record => record.key) == keys_at(readings, column)
  }
}

// An unknown name or a conflict is true of every row that it lists.
fn World.check_complaints(self, report: Report) {
  for question in report.questions {
    for row in question.rows {
      match question.issue {
        :ambiguous(_) => {}
        :unknown(collection, name) => {
          column = column_of(collection)
          expect @rows[row][column] == name and not @names[column].any(names => names.has(name))
        }
        :conflict(cells) => {
          var blamed = List.filled(column_count, Text(""))
          for cell in cells {
            expect @rows[row][column_of(cell.heading)] == cell.text
            blamed[column_of(cell.heading)] = cell.text
          }

          expect World { ..self, rows: [blamed] }.readings(0, column_of(cells[0].heading)) == []
        }
      }
    }
  }
}

fn column_of(heading: Str) -> Int { header.find(heading) else panic("it's one of the columns") }

test "every report agrees with the model, as its questions are answered" (seed: u32) {
  var rng = random.new(seed)
  world = draw_world(edit rng)
  var answers = List<Answer>(), given = List<Given>(), report = world.resolve([])
  world.check(report, given)

  for _ in 0..4 {
    open = report.questions.filter(question => question.issue is :ambiguous(_))
    question = rng.choice(open) else break
    :ambiguous(found) = question.issue else panic("the others were left out")
    key = found.choices[rng.below(found.choices.size)].key
    column = column_of(found.cell.heading)
    row = question.rows[0]
    context = world.context(world.readings_after(given, row, column), row, column)
    given.push(Given { column, context, key })
    answers.push(found.answer(key))

    // The answer reaches every row that its question listed, and no other.
    after = world.resolve(answers)
    for at, cells in after.rows {
      if question.rows.has(at) {
        expect cells[column] == :key(key)
      } else {
        expect cells == report.rows[at]
      }
    }

    world.check(after, given)
    report = after
  }
}
