// Runs an import as a caller would, and writes out its results. It has no tests of its own.
import byname {
  Answer, Catalog, Cell, Column, Correction, Corrector, Layout, Link, Report, Suggestion,
}
import json
import ./company { company, staff, staff_with_three_sams }

// All that `resolve` is given.
pub data Import {
  catalog: Catalog,
  layout: Layout,
  header: List<Text>,
  rows: List<List<Text>>,
  answers: List<Answer> = [],
  corrections: List<Correction> = [],
}

// Each line has a Person, who works in its Team, which belongs to its Dept.
pub fn Import.new(lines: [Str]) -> Import {
  layout = Layout {
    columns: [
      Column { heading: "Person", collection: "person" },
      Column { heading: "Team", collection: "team" },
      Column { heading: "Dept", collection: "dept" },
    ],
    links: [
      Link { from: "Person", relation: "works in", to: "Team" },
      Link { from: "Team", relation: "belongs to", to: "Dept" },
    ],
  }

  header = layout.columns.map(column => column.heading)
  Import { catalog: company(staff), layout, header, rows: split_rows(lines) }
}

// Each line also has a City, which isn't linked to the others, and an Amount, which the layout
// doesn't use. The company has three Sams.
pub fn expenses(lines: [Str], answers: [Answer] = []) -> Import {
  var job = Import { ..Import.new(lines), catalog: company(staff_with_three_sams), answers }
  job.add_column("City", "city")
  job.header.push("Amount")
  job
}

// Adds a column of names, which isn't linked to the others.
pub fn Import.add_column(edit self, heading: Str, collection: Str, context: [Text] = []) {
  @header.push(heading)
  @layout.columns.push(Column { heading, collection, context })
}

// Adds a column that holds no names, which Person has as its context.
pub fn Import.add_email(edit self) {
  @header.push("Email")
  @layout.columns[0].context.push("Email")
}

pub fn Import.report(self) -> Report {
  byname.resolve(@catalog, @layout, @header, @rows, @answers, @corrections)
}

pub fn Import.corrector(self) -> Corrector {
  byname.corrector_for(@catalog, @layout, @header, @rows, @corrections)
}

pub fn Import.answer_for(self, key: Str) -> Answer { answer_first(@report(), key) }

pub fn Import.answer(edit self, key: Str) { @answers.push(@answer_for(key)) }

// Corrects the first question.
pub fn Import.correct(edit self, text: Str, heading: Text? = none, rows: List<Size>? = none) {
  @save(@corrector().correct(@report().questions[0], text, heading, rows))
}

// Adds a correction, by way of JSON.
pub fn Import.save(edit self, correction: Correction) {
  loaded = json.decode<Correction>(json.encode(correction))
  expect loaded == correction
  @corrections.push(loaded)
}

// Takes one suggestion for each question of one report.
pub fn Import.accept(edit self, rank: Size = 0) {
  var corrector = @corrector()
  made = @report().questions.map(question => {
    taken = corrector.suggestions(question)[rank]
    corrector.accept(question, taken)
  })

  for correction in made { @save(correction) }
}

pub fn split_rows(lines: [Str]) -> List<List<Text>> {
  lines.map(line => line.split(',').map(cell => Text(cell)))
}

// Returns an answer to the first question, by way of JSON.
pub fn answer_first(report: Report, key: Str) -> Answer {
  :ambiguous(found) = report.questions[0].issue else panic("the first question has no choices")
  json.decode<Answer>(json.encode(found.answer(key)))
}

// Writes each row as its keys, with - for a blank cell and ? for an open one.
pub fn shown_rows(report: Report) -> List<Text> {
  report.rows.map(cells => cells.map(cell => shown_cell(cell)).join(" "))
}

fn shown_cell(cell: Cell) -> Text {
  match cell {
    :blank => "-"
    :key(key) => key
    :open => "?"
  }
}

// Writes each question with its choices, if it has any, and its rows.
pub fn shown_questions(report: Report) -> List<Text> {
  report.questions.map(question => match question.issue {
    :ambiguous(found) =>
      "{question.issue} {found.choices.map(record => record.key).join("|")} {question.rows}"
    else => "{question.issue} {question.rows}"
  })
}

pub fn shown_corrected(report: Report) -> List<Text> {
  report.corrected.map(cell => "{cell.row} {cell.heading}: {cell.typed} > {cell.text}")
}

// Writes the suggestions for each question.
pub fn offered(job: Import) -> List<Text> {
  var corrector = job.corrector()
  job.report().questions.map(question => {
    corrector.suggestions(question).map(each => shown_suggestion(each)).join(", ")
  })
}

fn shown_suggestion(suggestion: Suggestion) -> Text {
  cell = if suggestion.heading is some(heading) { "{heading}: " } else { "" }
  "{cell}{suggestion.text} {suggestion.rows}"
}
