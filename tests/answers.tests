import byname { Answer, Catalog, Column, Layout, NotAChoice, Report }
import json
import ./imports { answer_first, shown_questions, shown_rows, split_rows }
import ./office { office, resolve_staff }

fn answer_for(line: Str, key: Str) -> Answer { answer_first(resolve_staff([line]), key) }

fn resolve_with(catalog: Catalog, lines: [Str], answers: [Answer]) -> Report {
  byname.resolve(catalog, office.staff_layout, office.staff_header, split_rows(lines), answers)
}

test "an answer settles the rows with the same context, and no others" {
  answer = answer_for("Sam Roy,Accounts,Finance,,1", "sam2")
  lines = [
    "sam roy,Accounts,Fin.,Boston,2",
    "Sam Roy,Payroll,Finance,,3",
    "Sam Roy,Accounts,,,4",
    "Sam Roy,Accounts,Sales,,5",
  ]

  expect shown_rows(resolve_staff(lines, [answer]))
    == ["sam2 fin-acc fin bos", "? fin-pay fin -", "? ? - -", "sam3 sales-acc sales -"]
}

test "a cell on the far side of a blank one is still context" {
  answer = answer_for("Sam Roy,,Finance,,1", "sam1")
  expect shown_rows(resolve_staff(["Sam Roy,,Finance,,2", "Sam Roy,,Sales,,3"], [answer]))
    == ["sam1 - fin -", "? - sales -"]
}

test "an answer narrows the rest of its row, and what's left is asked next" {
  lines = ["Sam Roy,Staff,,,1"]
  expect shown_rows(resolve_staff(lines, [answer_for(lines[0], "sam3")])) == ["sam3 sales-acc - -"]

  first = answer_for(lines[0], "sam1")
  report = resolve_staff(lines, [first])
  expect shown_rows(report) == ["sam1 ? - -"]
  expect shown_questions(report)
    == [`Which Team "Staff" is meant, with Person "Sam Roy"? fin-acc|fin-pay [0]`]

  second = answer_first(report, "fin-pay")
  expect shown_rows(resolve_staff(lines, [second, first])) == ["sam1 fin-pay - -"]

  // The second answer was about sam1, so it doesn't survive a correction of the first.
  corrected = answer_for(lines[0], "sam2")
  expect shown_rows(resolve_staff(lines, [first, second, corrected])) == ["sam2 ? - -"]
}

test "an answer that the row rules out is refused" {
  expect answer_for("Sam Roy,Accounts,Finance,,1", "sam3") fails NotAChoice { key: "sam3" }
  expect answer_for("Sam Roy,Accounts,Finance,,1", "fin") fails NotAChoice { key: "fin" }
}

test "an answer isn't used for another name of the same records" {
  var catalog = office()
  for key in ["il", "ma"] { catalog.add_alias("city", key, "Spfld") }
  answers = [answer_for(",,,Springfield,1", "ma")]
  expect shown_rows(resolve_with(catalog, [",,,Springfield,1", ",,,Spfld,2"], answers))
    == ["- - - ma", "- - - ?"]
}

test "an answer isn't used for another column, or for another collection's keys" {
  var catalog = office()
  catalog.add_collection("county")
  for key in ["il", "ma"] { catalog.add_record("county", key, "Springfield") }

  (heading, collection, expected) =
    each(("City", "city", "ma"), ("Born in", "city", "?"), ("City", "county", "?"))
  layout = Layout { columns: [Column { heading, collection }], links: [] }
  answers = [answer_for(",,,Springfield,1", "ma")]
  report = byname.resolve(catalog, layout, [Text(heading)], split_rows(["Springfield"]), answers)
  expect shown_rows(report) == [Text(expected)]
}

test "a column that's given as context keeps answers apart" {
  layout = Layout {
    columns: [Column { heading: "City", collection: "city", context: ["Zip"] }],
    links: [],
  }

  header: List<Text> = ["Zip", "City"]
  rows =
    split_rows(["62701,Springfield", "01101,Springfield", " 62701,springfield", ",Springfield"])
  report = byname.resolve(office(), layout, header, rows)
  expect shown_questions(report) == [
    `Which City "Springfield" is meant, with Zip "62701"? il|ma [0, 2]`,
    `Which City "Springfield" is meant, with Zip "01101"? il|ma [1]`,
    `Which City "Springfield" is meant? il|ma [3]`,
  ]

  answers = [answer_first(report, "il")]
  expect shown_rows(byname.resolve(office(), layout, header, rows, answers))
    == ["il", "?", "il", "?"]
  expect byname.resolve(office(), layout, ["City"], []) fails :missing_heading("Zip")
}

test "a question is asked again when its choices change, and only then" {
  lines = [",,,Springfield,1"]
  answers = [answer_for(lines[0], "ma")]
  var catalog = office()
  catalog.add_record("city", "sal", "Salem")
  expect shown_rows(resolve_with(catalog, lines, answers)) == ["- - - ma"]
  catalog.add_record("city", "mo", "Springfield")
  expect shown_rows(resolve_with(catalog, lines, answers)) == ["- - - ?"]
}

test "saved answers work with a catalog that was loaded in another order" {
  lines = [",,,Springfield,1"]
  saved = json.encode([answer_for(lines[0], "ma")])
  expect saved
    == `[{"topic":{"asked":"City","facts":[{"heading":"City","collection":"city",`
      + `"open_name":"springfield","keys":["il","ma"]}],"plain":[]},"key":"ma"}]`

  var catalog = Catalog.new()
  for name in ["city", "department", "team", "person"] { catalog.add_collection(name) }
  catalog.add_relation("works in", from: "person", to: "team")
  catalog.add_relation("belongs to", from: "team", to: "department")
  for key in ["ma", "il"] { catalog.add_record("city", key, "Springfield") }
  expect shown_rows(resolve_with(catalog, lines, json.decode<List<Answer>>(saved))) == ["- - - ma"]

  expect json.decode<List<Answer>>(saved.replace(`"key":"ma"`, `"key":"bos"`)) fails json.Error {
    ..,
  }
}

test "a name that's down to one record is asked about, if an old answer chose another" {
  var catalog = Catalog.new()
  catalog.add_collection("city")
  catalog.add_record("city", "il", "Springfield")
  layout = Layout { columns: [Column { heading: "City", collection: "city" }], links: [] }
  answers = [answer_for(",,,Springfield,1", "ma")]
  report = byname.resolve(catalog, layout, ["City"], [["Springfield"]], answers)
  expect shown_rows(report) == ["?"]
  expect report.questions[0].issue is :ambiguous(found) and found.earlier_key == "ma"
}

test "an answer isn't used by a layout that lacks a cell which it went by" {
  person = Column { heading: "Person", collection: "person" }
  asked = each(
    Layout { columns: [Column { ..person, context: ["Amount"] }], links: [] },
    office.staff_layout,
  )

  rows = split_rows(["Sam Roy,Accounts,,,1"])
  answers = [answer_first(byname.resolve(office(), asked, office.staff_header, rows), "sam1")]
  later = Layout { columns: [person], links: [] }
  expect shown_questions(byname.resolve(office(), later, office.staff_header, rows, answers))
    == [`Which Person "Sam Roy" is meant? sam1|sam2|sam3 [0]`]
}
