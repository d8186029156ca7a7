// What becomes of saved answers when the catalog changes under them.
import byname { Answer, Catalog, Column, Layout, Link, NotAChoice, Report }
import json
import ./imports { answer_first, shown_questions, shown_rows, split_rows }

// Each of `sams` is the key of a person called Sam, followed by the keys of their teams.
fn company(sams: [Str]) -> Catalog {
  var catalog = Catalog.new()
  for name in ["person", "team"] { catalog.add_collection(name) }
  catalog.add_relation("works in", from: "person", to: "team")
  for (key, name) in [("T1", "Accounts"), ("T2", "Accounts"), ("T3", "Payroll")] {
    catalog.add_record("team", key, name)
    catalog.add_alias("team", key, "Staff")
  }

  catalog.add_alias("team", "T1", "Ledger")
  catalog.add_alias("team", "T3", "Pay")
  for sam in sams {
    keys = sam.words().list()
    catalog.add_record("person", keys[0], "Sam")
    for team in keys[1..] { catalog.relate("works in", keys[0], team) }
  }

  catalog
}

// If the lines have a third cell, it's an e-mail address that Person has as its context.
fn resolve(sams: [Str], lines: [Str], answers: [Answer] = []) -> Report {
  rows = split_rows(lines)
  headings: List<Text> = ["Person", "Team", "Email"]
  header = headings[..rows[0].size]
  layout = Layout {
    columns: [
      Column { heading: "Person", collection: "person", context: header[2..] },
      Column { heading: "Team", collection: "team" },
    ],
    links: [Link { from: "Person", relation: "works in", to: "Team" }],
  }

  saved = json.encode(copy answers)
  byname.resolve(company(sams), layout, header, rows, json.decode<List<Answer>>(saved))
}

fn chose(key: Str, sams: [Str], line: Str, answers: [Answer] = []) -> Answer {
  answer_first(resolve(sams, [line], answers), key)
}

fn p1_in_payroll() -> Answer { chose("P1", ["P1 T3", "P2 T3"], "Sam,Payroll") }

test "a name doesn't go to the record that was turned down, until that's confirmed" {
  lines = ["Sam,Payroll", "SAM,Pay"]
  report = resolve(["P2 T3"], lines, [p1_in_payroll()])
  expect shown_rows(report) == ["? ?", "? ?"]
  expect shown_questions(report)
    == [`Person "Sam" was P1 before, with Team "Payroll". Is P2 meant now? P2 [0, 1]`]
  expect answer_first(report, "P1") fails NotAChoice { key: "P1" }

  confirmed = resolve(["P2 T3"], lines, [p1_in_payroll(), answer_first(report, "P2")])
  expect shown_rows(confirmed) == ["P2 T3", "P2 T3"] and confirmed.questions == []
}

test "a name that has no context is asked about again too" {
  answers = [chose("P1", ["P1", "P2"], "Sam,")]
  report = resolve(["P2"], ["Sam,"], answers)
  expect shown_rows(report) == ["? -"]
  expect shown_questions(report) == [`Person "Sam" was P1 before. Is P2 meant now? P2 [0]`]
}

test "a record that has moved is asked about where it was, and resolves where it is" {
  report = resolve(["P1 T1", "P2 T3"], ["Sam,Payroll", "Sam,Accounts"], [p1_in_payroll()])
  expect shown_rows(report) == ["? ?", "P1 T1"]
  expect shown_questions(report)
    == [`Person "Sam" was P1 before, with Team "Payroll". Is P2 meant now? P2 [0]`]
}

test "a name resolves if just the record that was chosen is left" {
  report = resolve(["P1 T3"], ["Sam,Payroll"], [p1_in_payroll()])
  expect shown_rows(report) == ["P1 T3"] and report.questions == []
}

test "a linked cell that was open counts by its name, though just one record fits it now" {
  first = chose("P1", ["P1 T1", "P2 T2"], "Sam,Accounts")
  report = resolve(["P2 T2"], ["Sam,Accounts"], [first])
  expect shown_rows(report) == ["? ?"]
  expect shown_questions(report)
    == [`Person "Sam" was P1 before, with Team "Accounts". Is P2 meant now? P2 [0]`]

  confirmed = resolve(["P2 T2"], ["Sam,Accounts"], [first, answer_first(report, "P2")])
  expect shown_rows(confirmed) == ["P2 T2"] and confirmed.questions == []
}

test "an older answer doesn't come back when a newer one's record has gone" {
  sams = ["P1 T3", "P2 T3", "P3 T3"]
  var answers: List<Answer> = [p1_in_payroll()]
  answers.push(chose("P3", sams, "Sam,Payroll", answers))
  report = resolve(sams[..2], ["Sam,Payroll"], answers)
  expect shown_rows(report) == ["? T3"]
  expect shown_questions(report) == [`Which Person "Sam" is meant, with Team "Payroll"? P1|P2 [0]`]

  answers.push(answer_first(report, "P2"))
  expect shown_rows(resolve(sams[..2], ["Sam,Payroll"], answers)) == ["P2 T3"]
}

test "an answer holds back just the rows that have its context cells" {
  answers = [chose("P1", ["P1 T3", "P2 T3"], "Sam,Payroll,a")]
  report = resolve(["P2 T3"], ["Sam,Payroll,a", "Sam,Payroll,b"], answers)
  expect shown_rows(report) == ["? ?", "P2 T3"]
  expect shown_questions(report)
    == [`Person "Sam" was P1 before, with Team "Payroll" and Email "a". Is P2 meant now? P2 [0]`]
}

test "once an answer has settled a name, another row's answer isn't about it" {
  sams = ["P1 T1", "P2 T1", "P3 T2"]
  answers: List<Answer> = [chose("P1", sams, "Sam,Accounts"), chose("P2", sams, "Sam,Ledger")]
  report = resolve(sams, ["Sam,Accounts", "Sam,Ledger"], each(answers, answers.reversed()))
  expect shown_rows(report) == ["P1 T1", "P2 T1"] and report.questions == []
}

test "a question with one choice comes before any other about its cells" {
  var answers: List<Answer> = [chose("P1", ["P1 T1", "P2 T2"], "Sam,Accounts")]
  report = resolve(["P2 T1 T2"], ["Sam,Accounts"], answers)
  expect shown_questions(report)
    == [`Person "Sam" was P1 before, with Team "Accounts". Is P2 meant now? P2 [0]`]

  answers.push(answer_first(report, "P2"))
  expect shown_questions(resolve(["P2 T1 T2"], ["Sam,Accounts"], answers))
    == [`Which Team "Accounts" is meant, with Person "Sam"? T1|T2 [0]`]
}

test "each name that would overrule an answer is asked about, in the layout's order" {
  var answers: List<Answer> = [
    chose("T2", ["P1 T1", "P2 T2 T3"], "Sam,Staff"),
    chose("P1", ["P1 T1", "P2 T2"], "Sam,Staff"),
  ]

  if each(false, true) { answers.reverse() }
  first = resolve(["P3 T3"], ["Sam,Staff"], answers)
  expect shown_questions(first)
    == [`Person "Sam" was P1 before, with Team "Staff". Is P3 meant now? P3 [0]`]

  answers.push(answer_first(first, "P3"))
  second = resolve(["P3 T3"], ["Sam,Staff"], answers)
  expect shown_questions(second)
    == [`Team "Staff" was T2 before, with Person "Sam". Is T3 meant now? T3 [0]`]

  answers.push(answer_first(second, "T3"))
  expect shown_rows(resolve(["P3 T3"], ["Sam,Staff"], answers)) == ["P3 T3"]
}

test "a follow-up's answer isn't overruled, though the first answer still applies" {
  sams = ["P1 T1 T2", "P2 T1 T2"]
  first = chose("P1", sams, "Sam,Accounts")
  answers = [first, chose("T1", sams, "Sam,Accounts", [first])]
  report = resolve(["P1 T2", "P2 T1 T2"], ["Sam,Accounts"], answers)
  expect shown_rows(report) == ["? ?"]
  expect shown_questions(report)
    == [`Team "Accounts" was T1 before, with Person "Sam". Is T2 meant now? T2 [0]`]
}

test "an answer stops being about its name once an answer is used for one of its open cells" {
  sams = ["P1 T1", "P2 T2"]
  answers = [chose("P1", sams, "Sam,Staff"), chose("T3", ["P1 T1", "P2 T2 T3"], "Sam,Staff")]
  expect shown_rows(resolve(sams, ["Sam,Staff"], answers)) == ["P1 T1"]
}

test "rows that now have one context share a question, which has the first row's earlier key" {
  answers = [p1_in_payroll(), chose("P3", ["P2 T3", "P3 T1"], "Sam,Staff")]
  expect shown_questions(resolve(["P2 T3"], ["Sam,Staff", "Sam,Payroll"], answers))
    == [`Person "Sam" was P3 before, with Team "Staff". Is P2 meant now? P2 [0, 1]`]
}

test "if two rows' answers come to be about one name, the last counts" {
  sams = ["P1 T1", "P2 T1", "P3 T2"]
  answers: List<Answer> = [chose("P1", sams, "Sam,Accounts"), chose("P2", sams, "Sam,Ledger")]
  expect shown_rows(resolve(["P2 T1"], ["Sam,Accounts"], answers)) == ["P2 T1"]
  expect shown_rows(resolve(["P2 T1"], ["Sam,Accounts"], answers.reversed())) == ["? ?"]
}

test "a question that comes back for one row replaces the answer for each row that has it" {
  sams = ["P1 T1", "P2 T1"]
  lines = ["Sam,Ledger", "Sam,Accounts"]
  var answers: List<Answer> = [
    chose("P1", sams, lines[0]),
    chose("P3", ["P1 T1", "P3 T2"], lines[1]),
  ]
  report = resolve(sams, lines, answers)
  expect shown_rows(report) == ["P1 T1", "? T1"]

  answers.push(answer_first(report, "P2"))
  expect shown_rows(resolve(sams, lines, answers)) == ["P2 T1", "P2 T1"]
}

test "direction marks don't hide a name, from the catalog or from its answer" {
  lines = ["\u{202a}Sam\u{202c},Payroll\u{200e}", "Sam,\u{200f}", "S\u{200c}am,Payroll"]
  report = resolve(["P1 T3"], lines)
  expect shown_rows(report) == ["P1 T3", "P1 -", "? ?"]
  expect shown_questions(report) == ["No person is called \"S\u{200c}am\". Which is meant? [2]"]
  expect shown_rows(resolve(["P2 T3"], lines[..1], [p1_in_payroll()])) == ["? ?"]
}

test "an answer that was saved with a mark in its name or context still counts" {
  (name, email) = each(("sam\u{200e}", "a"), ("sam", "\u{202a} a\u{202c}"), ("sam", "\u{200f}"))
  saved = `[{"topic":{"asked":"Person","facts":[`
    + `{"heading":"Person","collection":"person","open_name":"NAME","keys":["P1","P2"]},`
    + `{"heading":"Team","collection":"team","keys":["T3"]}],`
    + `"plain":[["Email","EMAIL"]]},"key":"P1"}]`
  answers = json.decode<List<Answer>>(saved.replace("NAME", name).replace("EMAIL", email))

  line = "{name},Payroll,{email}"
  expect shown_rows(resolve(["P2 T3"], [line], answers)) == ["? ?"]
  expect shown_rows(resolve(["P1 T3", "P2 T3"], [line], answers)) == ["P1 T3"]
}
