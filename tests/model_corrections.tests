// Compares corrections with a model that goes through all of them for each cell.
import byname { Question, Report }
import random
import ./imports { Import }
import ./worlds { World, column_count, column_of, draw_world, word_of }

// One cell that a correction covered, with the whole row as it was typed.
data Made { column: Int, typed: List<Text>, word: Text }

// The cell, and all that links and contexts lead to from it.
fn World.cells_that_count(self, column: Int) -> List<Int> {
  var found: List<Int> = [column]
  for _ in 0..=column_count {
    named = found.filter(at => at < column_count)
    found = Set.of(found + named.flat_map(at => @linked_to(at) + @columns[at].context)).keys()
  }

  found
}

fn World.corrected(self, made: [Made]) -> World {
  var after = copy self
  for column in 0..column_count {
    counted = @cells_that_count(column)
    for row, typed in @rows {
      last = made.last_where(each => {
        each.column == column and counted.all(at => each.typed[at] == typed[at])
      }) else continue

      if @readings(row, column).is_empty() { after.rows[row][column] = last.word }
    }
  }

  after
}

// Makes any correction that's allowed. This world has the sheet as it's read so far.
fn World.correct(
  self,
  edit rng: random.Rng,
  edit job: Import,
  question: Question,
  typed: World,
) -> List<Made> {
  heading: Text? = if question.issue is :conflict(cells) {
    cells[rng.below(cells.size)].heading
  } else {
    none
  }

  columns = question.rows.map(row => match question.issue {
    :unknown(collection, name) => @cells_holding(row, collection, word_of(name))
    else => [column_of(heading else panic("it's a conflict"))]
  })

  words = @records(columns[0][0]).flat_map(names => names) + [""]
  word = words[rng.below(words.size)]
  text = if word == "" { " " } else { "{word[..1].upper_ascii()}  {word[1..]}" }
  picked: List<Size>? = if rng.below(2) == 0 {
    question.rows.filter(_ => rng.below(2) == 0)
  } else {
    none
  }

  job.save(job.corrector().correct(question, text, heading, picked))

  var made = List<Made>()
  for at, row in question.rows {
    if picked is some(rows) and not rows.has(row) { continue }
    for column in columns[at] { made.push(Made { column, typed: typed.rows[row], word }) }
  }

  made
}

fn World.check_listed(self, report: Report, after: World) {
  var changed = List<(Int, Int, Text, Text)>()
  for row, words in after.rows {
    for column, word in words {
      if word != @rows[row][column] { changed.push((row, column, @typed(row, column), word)) }
    }
  }

  expect changed == report.corrected.map(cell => {
    (Int(cell.row), column_of(cell.heading), cell.typed, word_of(cell.text))
  })
}

// This reads just the reports, and asks the model only which cells are blank.
fn World.check_as_retyped(self, job: Import, report: Report) {
  var plain = Import { ..job, corrections: [] }
  as_typed = plain.report()
  for cell in report.corrected {
    cells = as_typed.rows[cell.row]
    if word_of(cell.typed) != "" and @name(cell.row, column_of(cell.heading)) == "" {
      expect cells[column_of(cell.heading)] is :blank and cells.has(:open)
    } else {
      expect cells[column_of(cell.heading)] is :open
    }

    place = job.header.find_where(heading => word_of(heading) == word_of(cell.heading))
      else panic("a listed cell is in the sheet")
    plain.rows[cell.row][place] = cell.text
  }

  expect plain.report() == Report { rows: report.rows, questions: report.questions }
}

test "corrections agree with the model, on later sheets and a changing catalog" (seed: u32) {
  var rng = random.new(seed), made = List<Made>()
  var world = draw_world(edit rng)
  world.rows.truncate(12)
  for _ in 0..rng.below(8) { world.shrink_catalog(edit rng) }

  gains_words = each(false, true)
  var job = world.job()
  for _ in 0..16 {
    report = job.report()
    after = world.corrected(made)
    world.check_listed(report, after)
    world.check_as_retyped(job, report)

    question = rng.choice(report.questions) else break
    if question.issue is :ambiguous(found) {
      job.answers.push(found.answer(found.choices[rng.below(found.choices.size)].key))
    } else {
      made.extend(after.correct(edit rng, edit job, question, world))
    }

    if rng.below(5) == 0 { world = world.with_later_sheet(edit rng) }
    if rng.below(2) == 0 { world.change_catalog(edit rng) }
    if gains_words and rng.below(4) == 0 { world.add_blank_word(edit rng) }
    job = Import { ..world.job(), answers: job.answers, corrections: job.corrections }
  }
}
