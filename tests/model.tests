// Compares the package with a model that tries every reading of a row, in small random worlds.
import byname { Answer, Cell, Report }
import json
import random
import ./worlds { Reading, World, collections, column_count, column_of, draw_world, keeps, word_of }

fn keys_at(readings: [Reading], column: Int) -> List<Text> {
  Set.of(readings.filter_map(reading => reading[column])).map(key => "{key}").sorted()
}

fn World.context_columns(self, column: Int) -> List<Int> {
  Set.of(@as_listed(@linked_to(column)).flat_map(at => @columns[at].context)).keys()
}

// The columns that links and contexts lead to from a context's unlinked names. Only the names in
// `shared` lead anywhere.
fn World.brought_in(self, column: Int, shared: [Int]) -> List<Int> {
  var named = @context_columns(column).filter(at => not @linked_to(column).has(at))
  var brought = List<Int>()
  for _ in 0..column_count {
    brought = @as_listed(named.filter(at => shared.has(at)).flat_map(at => @linked_to(at)))
    named.extend(brought.flat_map(at => @columns[at].context))
  }

  brought
}

// Returns what each of a row's cells counts as in this column's context, apart from its links.
fn World.context_words(self, row: Int, column: Int) -> List<Text> {
  shared = @listed.filter(at => @records(at).count(names => names.has(@rows[row][at])) > 1)
  brought = @brought_in(column, shared)
  var words = List.filled(worlds.header.size, Text(""))
  for at in brought { words[at] = @name(row, at) }
  for each in @linked_to(column) + brought {
    for at in @columns[each].context { words[at] = @rows[row][at] }
  }

  words
}

// The cells that count, in the order that they're shown.
fn World.context_cells(self, row: Int, column: Int) -> List<Int> {
  words = @context_words(row, column)
  others = @brought_in(column, @listed).flat_map(at => [at] + @columns[at].context)
  (@context_columns(column) + others).filter(at => words[at] != "")
}

// The cells that count by their names in a question about this column.
fn World.open_cells(self, readings: [Reading], column: Int) -> List<Int> {
  @linked_to(column).filter(at => at == column or keys_at(readings, at).size > 1)
}

// The linked cells, each as its name if it's among `open`, or else as the records that fit.
fn World.linked_cells(self, readings: [Reading], row: Int, column: Int, open: [Int]) -> List<Text> {
  @linked_to(column).map(at => {
    if open.has(at) { @name(row, at) } else { "{keys_at(readings, at)}" }
  })
}

// A question, as the model tells it from others. `fitting` has the keys for each open cell.
data Asked {
  column: Int,
  open: List<Int>,
  linked: List<Text>,
  context: List<Text>,
  fitting: List<List<Text>>,
}

fn World.asked(self, readings: [Reading], row: Int, column: Int) -> Asked {
  open = @open_cells(readings, column)
  linked = @linked_cells(readings, row, column, open)
  context = @context_words(row, column)
  Asked { column, open, linked, context, fitting: open.map(at => keys_at(readings, at)) }
}

// An answer, as the model remembers it.
data Given { asked: Asked, key: Text }

// What the answers leave of a row's linked cells. `overruled` chose a record that no longer fits,
// where just one other does.
data State { readings: List<Reading>, used: List<Given> = [], overruled: Given? = none }

// An answer still counts if a context once led back to its own cells, by a name that was shared.
fn World.had_context(self, context: [Text], row: Int, column: Int) -> Bool {
  var words = @context_words(row, column)
  if context == words { return true }
  for at in @linked_to(column) {
    if words[at] == "" { words[at] = @name(row, at) }
  }

  context == words and @brought_in(column, @listed).has(column)
}

fn World.is_about(self, asked: Asked, state: State, row: Int, column: Int) -> Bool {
  asked.column == column
    and asked.linked == @linked_cells(state.readings, row, column, asked.open)
    and @had_context(asked.context, row, column)
    and not state.used.any(answer => asked.open.has(answer.asked.column))
}

fn World.state_after(self, given: [Given], row: Int, column: Int) -> State {
  var state = State { readings: @readings(row, column) }
  loop {
    counted = @as_listed(@linked_to(column)).filter_map(at => {
      copy (try given.last_where(each => @is_about(each.asked, state, row, at)))
    })

    state.overruled = counted.first_where(each => {
      keys_at(state.readings, each.asked.column) is [key] and key != each.key
    })

    if state.overruled is not none { return state }
    answer = counted.first_where(each => @expected_question(state, row, column) == each.asked)
      else return state

    state.readings.retain(reading => reading[answer.asked.column] == answer.key.to_int())
    state.used.push(answer)
  }
}

fn World.expected_cell(self, state: State, row: Int, column: Int) -> Cell {
  if @name(row, column) == "" { return :blank }
  if state.overruled is not none { return :open }
  [key] = keys_at(state.readings, column) else return :open
  :key(key)
}

// Returns what has to be asked about the cells that are linked to this column.
fn World.expected_question(self, state: State, row: Int, column: Int) -> Asked? {
  if state.overruled is some(answer) { return @asked(state.readings, row, answer.asked.column) }
  if state.readings.size <= 1 { return none }
  widest = try @as_listed(@linked_to(column)).min_by(at => -keys_at(state.readings, at).size)
  @asked(state.readings, row, widest)
}

fn World.check(self, report: Report, given: [Given]) {
  @check_complaints(report)
  expect report.questions.map(question => (-question.rows.size, question.rows[0])).is_sorted()

  var waiting = Map<Asked, List<Int>>()
  for row, cells in report.rows {
    expect keeps(@links, cells.map(cell => if cell is :key(key) { key.to_int() } else { none }))
    expect cells.has(:open) == report.questions.any(question => question.rows.has(row))
    for column, cell in cells {
      state = @state_after(given, row, column)
      expect cell == @expected_cell(state, row, column)
      if @expected_question(state, row, column) is some(asked) and asked.column == column {
        waiting.get_or_insert(asked, []).push(row)
      }
    }
  }

  // There's one question for each ambiguous context, with just its rows and just what fits.
  expect report.questions.count(question => question.issue is :ambiguous(_)) == waiting.size
  for question in report.questions {
    :ambiguous(found) = question.issue else continue
    column = column_of(found.cell.heading)
    row = question.rows[0]
    state = @state_after(given, row, column)
    expect waiting.get(@asked(state.readings, row, column)) == question.rows
    expect (found.choices.size > 1) == (state.overruled is none)
    expect found.earlier_key == state.overruled?.key
    expect found.choices.map(record => record.key) == keys_at(state.readings, column)

    // The person is shown each cell of the context once, as it's spelled in the first row.
    named = @as_listed(@linked_to(column)).filter(at => @name(row, at) != "")
    context = @context_cells(row, column)
    expect ([found.cell] + found.context).map(cell => (column_of(cell.heading), cell.text))
      == Set.of([column] + named + context).keys().map(at => (at, @typed(row, at)))
  }
}

// An unknown name or a conflict is true of every row that it lists.
fn World.check_complaints(self, report: Report) {
  for question in report.questions {
    for row in question.rows {
      match question.issue {
        :ambiguous(_) => {}
        :unknown(collection, name) => {
          expect List.filled_by(column_count, column => column).any(column => {
            collections[@columns[column].collection] == collection
              and @name(row, column) == word_of(name)
              and not @records(column).any(names => names.has(word_of(name)))
          })
        }
        :conflict(cells) => {
          var blamed = List.filled(column_count, Text(""))
          for cell in cells {
            expect @name(row, column_of(cell.heading)) == word_of(cell.text)
            blamed[column_of(cell.heading)] = word_of(cell.text)
          }

          expect World { ..self, rows: [blamed] }.readings(0, column_of(cells[0].heading)) == []
          expect cells.map(cell => column_of(cell.heading))
            == @to_blame(row, column_of(cells[0].heading))
        }
      }
    }
  }
}

// Drops each link that a conflict can do without, starting with the last of those that have a
// `then`. The ends of the others are to blame.
fn World.to_blame(self, row: Int, column: Int) -> List<Int> {
  readings = @readings_without_links(row, column)
  var needed = @links.sorted_by(link => link.steps.size > 1)
  for at in reverse 0..@links.size {
    others = needed[..at] + needed[at + 1..]
    if readings.all(reading => not keeps(others, reading)) { needed = others }
  }

  @listed.filter(at => needed.any(link => link.from == at or link.to == at))
}

// Checks the report, and then again after each of a few answers.
fn World.answer_some(
  self,
  edit rng: random.Rng,
  edit answers: List<Answer>,
  edit given: List<Given>,
) {
  var report = @resolve(answers)
  @check(report, given)

  for _ in 0..6 {
    open = report.questions.filter(question => question.issue is :ambiguous(_))
    question = rng.choice(open) else break
    :ambiguous(found) = question.issue else panic("the others were left out")
    key = found.choices[rng.below(found.choices.size)].key
    column = column_of(found.cell.heading)
    row = question.rows[0]
    asked = @asked(@state_after(given, row, column).readings, row, column)
    given.push(Given { asked, key })
    answers.push(found.answer(key))

    // The answer reaches every row that its question listed, and no other but those that were using
    // an earlier answer to this very question.
    earlier = given[..given.size - 1]
    after = @resolve(answers)
    for at, cells in after.rows {
      is_replaced = earlier.any(each => each.asked == asked)
        and @state_after(earlier, at, column).used.any(each => each.asked == asked)
      if question.rows.has(at) or is_replaced {
        // The row may next be held for an answer that was given before the catalog changed.
        is_held = @state_after(given, at, column).overruled is not none
        expect cells[column] == if is_held { Cell.open } else { Cell.key(key) }
      } else {
        expect cells == report.rows[at]
      }
    }

    @check(after, given)
    report = after
  }
}

test "every report agrees with the model, as its questions are answered" (seed: u32) {
  var rng = random.new(seed), answers = List<Answer>(), given = List<Given>()
  world = draw_world(edit rng)
  world.answer_some(edit rng, edit answers, edit given)
}

test "reports and saved answers agree with the model, as blank words are added" (seed: u32) {
  var rng = random.new(seed), answers = List<Answer>(), given = List<Given>()
  var world = draw_world(edit rng)
  world.columns[rng.below(column_count)].context.push(rng.below(column_count))
  for _ in 0..3 {
    world.answer_some(edit rng, edit answers, edit given)
    world.add_blank_word(edit rng)
  }
}

test "answers agree with the model, as the layout is reordered and respelled" (seed: u32) {
  var rng = random.new(seed), answers = List<Answer>(), given = List<Given>()
  var world = draw_world(edit rng)
  world.rows.truncate(8)
  world.columns[rng.below(column_count)].context.push(rng.below(column_count))
  for losses in 0..4 {
    world.answer_some(edit rng, edit answers, edit given)
    answers = json.decode<List<Answer>>(json.encode(answers))
    world.reorder_layout(edit rng)
    for _ in 0..losses { world.shrink_catalog(edit rng) }
  }
}

// It has few links, and many columns of names as context.
fn draw_world_of_contexts(edit rng: random.Rng) -> World {
  var world = draw_world(edit rng)
  world.links.truncate(2)
  world.rows.truncate(8)
  for edit column in world.columns {
    for _ in 0..rng.below(3) { column.context.push(rng.below(column_count)) }
  }

  world
}

test "reports agree with the model, where some context names are shared and some aren't" (
  seed: u32,
) {
  var rng = random.new(seed), answers = List<Answer>(), given = List<Given>()
  var world = draw_world_of_contexts(edit rng)
  if rng.below(2) == 0 { world.add_blank_word(edit rng) }
  for _ in 0..3 {
    world.answer_some(edit rng, edit answers, edit given)
    for _ in 0..2 { world.shrink_catalog(edit rng) }
  }
}

// While the catalog stays the same, all that matters is the last answer to each very question.
fn World.readings_after(self, given: [Given], row: Int, column: Int) -> List<Reading> {
  var readings = @readings(row, column)
  while given.last_where(each => {
    @linked_to(column).has(each.asked.column)
      and each.asked == @asked(readings, row, each.asked.column)
  }) is some(answer) {
    readings = readings.filter(reading => reading[answer.asked.column] == answer.key.to_int())
  }

  readings
}

test "in an unchanged catalog, an answer bears on just its own question" (seed: u32) {
  var rng = random.new(seed), pooled = List<(Answer, Given)>()
  world = draw_world(edit rng)

  // Two people answer separately, so they may disagree.
  for _ in 0..2 {
    var answers = List<Answer>(), given = List<Given>()
    world.answer_some(edit rng, edit answers, edit given)
    for at, answer in answers { pooled.push((answer, given[at])) }
  }

  rng.shuffle(edit pooled)
  all_given = pooled.map(both => both.1)
  report = world.resolve(pooled.map(both => both.0))
  world.check(report, all_given)
  for row, cells in report.rows {
    for column, cell in cells {
      state = State { readings: world.readings_after(all_given, row, column) }
      expect cell == world.expected_cell(state, row, column)
    }
  }
}

test "saved answers agree with the model, on later sheets and a changing catalog" (seed: u32) {
  var rng = random.new(seed), answers = List<Answer>(), given = List<Given>()
  var world = draw_world(edit rng)
  for changes in 0..4 {
    world.answer_some(edit rng, edit answers, edit given)

    loaded = json.decode<List<Answer>>(json.encode(answers))
    expect loaded == answers
    answers = loaded

    world = world.with_later_sheet(edit rng)
    for _ in 0..changes { world.change_catalog(edit rng) }
  }
}

test "answers agree with the model, as the catalog changes and changes back" (seed: u32) {
  var rng = random.new(seed), answers = List<Answer>(), given = List<Given>()
  var versions: List<World> = [draw_world(edit rng)]

  // With few rows, each name is answered for many times.
  versions[0].rows.truncate(4)
  for _ in 0..10 {
    var world = copy versions[rng.below(versions.size)]
    for _ in 0..4 * rng.below(3) { world.change_catalog(edit rng) }
    world.answer_some(edit rng, edit answers, edit given)
    versions.push(world)
  }
}

// This reads just the reports, so it doesn't share the model's idea of a context.
test "rows that one answer settles never have different records as their context" (seed: u32) {
  var rng = random.new(seed), answers = List<Answer>()
  var world = draw_world(edit rng)
  world.links.truncate(2)
  for edit column in world.columns {
    if rng.below(2) == 0 { column.context.push(rng.below(column_count)) }
  }

  var report = world.resolve(answers), settled = List<(Int, List<Size>)>()
  while report.questions.any(question => question.issue is :ambiguous(_)) {
    for question in report.questions {
      :ambiguous(found) = question.issue else continue
      answers.push(found.answer(found.choices[rng.below(found.choices.size)].key))
      settled.push((column_of(found.cell.heading), question.rows))
    }

    report = world.resolve(answers)
  }

  for (column, rows) in settled {
    for at in world.context_columns(column).filter(at => at < column_count) {
      keys = rows.filter_map(row => if report.rows[row][at] is :key(key) { key } else { none })
      expect Set.of(keys).size <= 1
    }
  }
}

// Answers every ambiguous question, round after round. There are only so many questions, so this
// ends unless one comes back.
fn World.answer_all(self, edit rng: random.Rng, edit answers: List<Answer>) -> Report {
  start = answers.size
  loop {
    report = @resolve(answers)
    if not report.questions.any(question => question.issue is :ambiguous(_)) { return report }
    for question in report.questions {
      :ambiguous(found) = question.issue else continue
      possible = found.choices.map(record => found.answer(record.key))
      expect not possible.any(answer => answers[start..].has(answer))
      answers.push(possible[rng.below(possible.size)])
    }
  }
}

// This reads just the reports too. Whatever else fits a row after a loss had been turned down.
test "whatever the catalog loses, a row that had keys never gets others unasked" (seed: u32) {
  var rng = random.new(seed)
  var world = draw_world(edit rng)

  // If a `context` name loses its namesakes, fewer cells count, and that's another context.
  for edit column in world.columns { column.context.retain(at => at >= column_count) }

  // Each row has just its own answers, since a later one for another row may replace them.
  for row in world.rows {
    var alone = World { ..world, rows: [row] }, answers = List<Answer>()
    before = alone.answer_all(edit rng, edit answers)
    for _ in 0..4 {
      for _ in 0..3 { alone.shrink_catalog(edit rng) }
      if alone.resolve(answers).keys(0) is some(keys) { expect before.keys(0) == keys }
    }
  }
}

// And so does this. The column has its own collection, so no other name loses a namesake.
test "whatever its context, a name whose record has gone holds its row up" (seed: u32) {
  var rng = random.new(seed)
  var world = draw_world_of_contexts(edit rng)
  for at in 0..column_count { world.columns[at].collection = at }
  for edit link in world.links { link.steps[link.steps.size - 1].reaches = link.to }

  for row in world.rows {
    alone = World { ..world, rows: [row] }
    var answers = List<Answer>()
    for column, cell in alone.answer_all(edit rng, edit answers).rows[0] {
      :key(key) = cell else continue
      var later = copy alone
      later.names[column][key.to_int() else panic("a key is a position")] = ["gone"]
      cells = later.resolve(answers).rows[0]
      expect world.linked_to(column).any(at => cells[at] is :open)
    }
  }
}

test "questions run out, as the catalog changes and changes back" (seed: u32) {
  var rng = random.new(seed), answers = List<Answer>()
  var versions: List<World> = [draw_world(edit rng)]
  for _ in 0..6 {
    var world = copy versions[rng.below(versions.size)]
    for _ in 0..rng.below(4) { world.change_catalog(edit rng) }
    _ = world.answer_all(edit rng, edit answers)
    versions.push(world)
  }
}
