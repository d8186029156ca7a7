// A small company that the tests of corrections and suggestions share.
import byname { Answer, Catalog, Column, Correction, Corrector, Layout, Link, Report }
import json
import ./office { answer_first, split_rows }

// Each person is a key, a name and the key of a team.
pub const staff: List<(Text, Text, Text)> = [
  ("P1", "John Roy", "T3"),
  ("P2", "Joan Roy", "T2"),
  ("P3", "Sam", "T3"),
  ("P4", "Sam", "T3"),
  ("P5", "Ann", "T1"),
]

pub fn company(people: [(Text, Text, Text)]) -> Catalog {
  var catalog = Catalog.new()
  for name in ["person", "team", "dept"] { catalog.add_collection(name) }
  catalog.add_relation("works in", from: "person", to: "team")
  catalog.add_relation("belongs to", from: "team", to: "dept")

  catalog.add_record("dept", "D1", "Finance")
  catalog.add_record("dept", "D2", "Sales")
  catalog.add_alias("dept", "D1", "Fin")

  teams = [("T1", "Accounts", "D1"), ("T2", "Accounts", "D2"), ("T3", "Payroll", "D1")]
  for (key, name, dept) in teams {
    catalog.add_record("team", key, name)
    catalog.relate("belongs to", key, dept)
  }

  for (key, name, team) in people {
    catalog.add_record("person", key, name)
    catalog.relate("works in", key, team)
  }

  catalog
}

pub fn company_without(key: Str) -> Catalog { company(staff.filter(person => person.0 != key)) }

// All that `resolve` is given.
pub data Import {
  catalog: Catalog,
  layout: Layout,
  header: List<Text>,
  rows: List<List<Text>>,
  answers: List<Answer> = [],
  corrections: List<Correction> = [],
}

pub fn Import.new(lines: [Str]) -> Import {
  layout = Layout {
    columns: [
      Column { heading: "Person", collection: "person" },
      Column { heading: "Team", collection: "team" },
      Column { heading: "Dept", collection: "dept" },
    ],
    links: [
      Link { from: "Person", relation: "works in", to: "Team" },
      Link { from: "Team", relation: "belongs to", to: "Dept" },
    ],
  }

  header = layout.columns.map(column => column.heading)
  Import { catalog: company(staff), layout, header, rows: split_rows(lines) }
}

// Adds a column of people, which isn't linked to the others.
pub fn Import.add_payee(edit self, context: [Text] = []) {
  @header.push("Payee")
  @layout.columns.push(Column { heading: "Payee", collection: "person", context })
}

pub fn Import.report(self) -> Report {
  byname.resolve(@catalog, @layout, @header, @rows, @answers, @corrections)
}

pub fn Import.corrector(self) -> Corrector {
  byname.corrector_for(@catalog, @layout, @header, @rows, @corrections)
}

// Answers the first question, by way of JSON.
pub fn Import.answer(edit self, key: Str) {
  @answers.push(json.decode<Answer>(json.encode(answer_first(@report(), key))))
}

// Corrects the first question.
pub fn Import.correct(edit self, text: Str, heading: Text? = none, rows: List<Size>? = none) {
  @save(@corrector().correct(@report().questions[0], text, heading, rows))
}

pub fn Import.save(edit self, correction: Correction) {
  loaded = json.decode<Correction>(json.encode(correction))
  expect loaded == correction
  @corrections.push(loaded)
}

pub fn shown_corrected(report: Report) -> List<Text> {
  report.corrected.map(cell => "{cell.row} {cell.heading}: {cell.typed} > {cell.text}")
}
