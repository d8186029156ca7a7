// Compares the package with a model that tries every reading of a row, in small random worlds.
import byname { Answer, Cell, Report }
import json
import random
import ./worlds { ModelLink, World, collections, column_count, draw_world, header, word_of }

fn World.linked_to(self, column: Int) -> List<Int> {
  var found: List<Int> = [column]
  for _ in 0..column_count {
    for link in @links {
      if found.has(link.from) or found.has(link.to) { found.extend([link.from, link.to]) }
    }
  }

  Set.of(found).keys().sorted()
}

// A reading has a record for each named cell that's linked to the column, and none for the others.
type Reading = List<Int?>

fn World.readings(self, row: Int, column: Int) -> List<Reading> {
  var readings: List<Reading> = [List<Int?>.filled(column_count, none)]
  for at in @linked_to(column) {
    if @rows[row][at] == "" { continue }
    var longer = List<Reading>()
    for key, names in @records(at) {
      if not names.has(@rows[row][at]) { continue }
      for reading in readings {
        var next = copy reading
        next[at] = key
        longer.push(next)
      }
    }

    readings = longer
  }

  readings.filter(reading => @keeps_links(reading))
}

fn World.keeps_links(self, reading: Reading) -> Bool {
  @links.all(link => {
    source = reading[link.from] else return true
    target = reading[link.to] else return true
    reached_from(source, link).has(target)
  })
}

fn reached_from(source: Int, link: ModelLink) -> List<Int> {
  var reached: List<Int> = [source]
  for step in link.steps {
    reached = step.pairs.filter(pair => reached.has(pair.0)).map(pair => pair.1)
  }

  reached
}

fn keys_at(readings: [Reading], column: Int) -> List<Text> {
  Set.of(readings.filter_map(reading => reading[column])).map(key => "{key}").sorted()
}

fn World.expected_cell(self, readings: [Reading], row: Int, column: Int) -> Cell {
  if @rows[row][column] == "" { return :blank }
  [key] = keys_at(readings, column) else return :open
  :key(key)
}

fn World.context_columns(self, column: Int) -> List<Int> {
  Set.of(@linked_to(column).flat_map(at => @columns[at].context)).keys()
}

// Adds whatever decides the meaning of a context's unlinked names, if records share one of them.
fn World.context_cells(self, row: Int, column: Int) -> List<Int> {
  given = @context_columns(column)
  var named = given.filter(at => at < column_count and not @linked_to(column).has(at))
  if named.all(at => @records(at).count(names => names.has(@rows[row][at])) <= 1) { return given }

  for _ in 0..column_count {
    reached = named.flat_map(at => @linked_to(at) + @columns[at].context)
    named = Set.of(reached).keys().filter(at => at < column_count).sorted()
  }

  given + named.flat_map(at => [at] + @columns[at].context)
}

// The linked cells, each as its record if it's settled, or else as its name and what still fits.
// The cells that they give as their context follow.
fn World.context(self, readings: [Reading], row: Int, column: Int) -> List<Text> {
  linked = @linked_to(column).map(at => {
    keys = keys_at(readings, at)
    if keys.size > 1 { "{@rows[row][at]} {keys}" } else { "{keys}" }
  })

  linked + @context_cells(row, column).map(at => @rows[row][at])
}

// An answer, as the model remembers it.
data Given { column: Int, context: List<Text>, key: Text }

fn World.readings_after(self, given: [Given], row: Int, column: Int) -> List<Reading> {
  var readings = @readings(row, column)
  while given.first_where(each => {
    @linked_to(column).has(each.column) and each.context == @context(readings, row, column)
  }) is some(answer) {
    readings = readings.filter(reading => reading[answer.column] == answer.key.to_int())
  }

  readings
}

fn World.check(self, report: Report, given: [Given]) {
  @check_complaints(report)
  expect report.questions.map(question => (-question.rows.size, question.rows[0])).is_sorted()

  var asked = Map<(Int, List<Text>), List<Int>>()
  for row, cells in report.rows {
    expect @keeps_links(cells.map(cell => if cell is :key(key) { key.to_int() } else { none }))
    expect cells.has(:open) == report.questions.any(question => question.rows.has(row))
    for column, cell in cells {
      readings = @readings_after(given, row, column)
      expect cell == @expected_cell(readings, row, column)
      if readings.size > 1 and @linked_to(column)[0] == column {
        asked.get_or_insert((column, @context(readings, row, column)), []).push(row)
      }
    }
  }

  // There's one question for each ambiguous context, with just its rows and just what fits.
  expect report.questions.count(question => question.issue is :ambiguous(_)) == asked.size
  for question in report.questions {
    :ambiguous(found) = question.issue else continue
    column = column_of(found.cell.heading)
    readings = @readings_after(given, question.rows[0], column)
    context = @context(readings, question.rows[0], column)
    expect asked.get((@linked_to(column)[0], context)) == question.rows
    expect found.choices.size > 1
    expect found.choices.map(record => record.key) == keys_at(readings, column)

    // The person is shown each cell of the context once, as it's spelled in the first row.
    row = question.rows[0]
    shown = Set.of([column] + @linked_to(column) + @context_cells(row, column)).keys()
    expect ([found.cell] + found.context).map(cell => (column_of(cell.heading), cell.text))
      == shown.filter(at => @rows[row][at] != "").map(at => (at, @typed(row, at)))
    expect @linked_to(column).min_by(at => (-keys_at(readings, at).size, at)) == column
  }
}

// An unknown name or a conflict is true of every row that it lists.
fn World.check_complaints(self, report: Report) {
  for question in report.questions {
    for row in question.rows {
      match question.issue {
        :ambiguous(_) => {}
        :unknown(collection, name) => {
          expect List.filled_by(column_count, column => column).any(column => {
            collections[@columns[column].collection] == collection
              and @rows[row][column] == word_of(name)
              and not @records(column).any(names => names.has(word_of(name)))
          })
        }
        :conflict(cells) => {
          var blamed = List.filled(column_count, Text(""))
          for cell in cells {
            expect @rows[row][column_of(cell.heading)] == word_of(cell.text)
            blamed[column_of(cell.heading)] = word_of(cell.text)
          }

          expect World { ..self, rows: [blamed] }.readings(0, column_of(cells[0].heading)) == []
        }
      }
    }
  }
}

fn column_of(heading: Str) -> Int {
  header.find(word_of(heading)) else panic("it's one of the columns")
}

// Checks the report, and then again after each of a few answers.
fn World.answer_some(
  self,
  edit rng: random.Rng,
  edit answers: List<Answer>,
  edit given: List<Given>,
) {
  var report = @resolve(answers)
  @check(report, given)

  for _ in 0..6 {
    open = report.questions.filter(question => question.issue is :ambiguous(_))
    question = rng.choice(open) else break
    :ambiguous(found) = question.issue else panic("the others were left out")
    key = found.choices[rng.below(found.choices.size)].key
    column = column_of(found.cell.heading)
    row = question.rows[0]
    context = @context(@readings_after(given, row, column), row, column)
    given.push(Given { column, context, key })
    answers.push(found.answer(key))

    // The answer reaches every row that its question listed, and no other.
    after = @resolve(answers)
    for at, cells in after.rows {
      if question.rows.has(at) {
        expect cells[column] == :key(key)
      } else {
        expect cells == report.rows[at]
      }
    }

    @check(after, given)
    report = after
  }
}

test "every report agrees with the model, as its questions are answered" (seed: u32) {
  var rng = random.new(seed), answers = List<Answer>(), given = List<Given>()
  world = draw_world(edit rng)
  world.answer_some(edit rng, edit answers, edit given)
}

test "saved answers agree with the model, on later sheets and a changing catalog" (seed: u32) {
  var rng = random.new(seed), answers = List<Answer>(), given = List<Given>()
  var world = draw_world(edit rng)
  for changes in 0..4 {
    world.answer_some(edit rng, edit answers, edit given)

    loaded = json.decode<List<Answer>>(json.encode(answers))
    expect loaded == answers
    answers = loaded

    world = world.with_later_sheet(edit rng)
    for _ in 0..changes { world.change_catalog(edit rng) }
  }
}

// This reads just the reports, so it doesn't share the model's idea of a context.
test "rows that one answer settles never have different records as their context" (seed: u32) {
  var rng = random.new(seed), answers = List<Answer>()
  var world = draw_world(edit rng)
  world.links.truncate(2)
  for edit column in world.columns {
    if rng.below(2) == 0 { column.context.push(rng.below(column_count)) }
  }

  var report = world.resolve(answers), settled = List<(Int, List<Size>)>()
  while report.questions.any(question => question.issue is :ambiguous(_)) {
    for question in report.questions {
      :ambiguous(found) = question.issue else continue
      answers.push(found.answer(found.choices[rng.below(found.choices.size)].key))
      settled.push((column_of(found.cell.heading), question.rows))
    }

    report = world.resolve(answers)
  }

  for (column, rows) in settled {
    for at in world.context_columns(column).filter(at => at < column_count) {
      keys = rows.filter_map(row => if report.rows[row][at] is :key(key) { key } else { none })
      expect Set.of(keys).size <= 1
    }
  }
}
