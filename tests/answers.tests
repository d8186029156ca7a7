import byname { Answer, Catalog, Column, Layout, NotAChoice }
import json
import ./imports { Import, answer_first, expenses, shown_questions, shown_rows }

fn chose(key: Str, line: Str) -> Answer { expenses([line]).answer_for(key) }

// The sheet has just this column.
fn with_one_column(column: Column, lines: [Str], answers: [Answer] = []) -> Import {
  layout = Layout { columns: [column], links: [] }
  Import { ..expenses(lines, answers), layout, header: [column.heading] }
}

const city = Column { heading: "City", collection: "city" }

test "an answer settles the rows with the same context, and no others" {
  answer = chose("P4", "Sam,Accounts,Finance,,1")
  lines = [
    "sam,Accounts,Fin,Chicago,2",
    "Sam,Payroll,Finance,,3",
    "Sam,Accounts,,,4",
    "Sam,Accounts,Sales,,5",
  ]

  expect shown_rows(expenses(lines, [answer]).report())
    == ["P4 T1 D1 C3", "? T3 D1 -", "? ? - -", "P6 T2 D2 -"]
}

test "a cell on the far side of a blank one is still context" {
  answer = chose("P3", "Sam,,Finance,,1")
  expect shown_rows(expenses(["Sam,,Finance,,2", "Sam,,Sales,,3"], [answer]).report())
    == ["P3 - D1 -", "? - D2 -"]
}

test "an answer narrows the rest of its row, and what's left is asked next" {
  lines = ["Sam,Staff,,,1"]
  expect shown_rows(expenses(lines, [chose("P6", lines[0])]).report()) == ["P6 T2 - -"]

  first = chose("P3", lines[0])
  report = expenses(lines, [first]).report()
  expect shown_rows(report) == ["P3 ? - -"]
  expect shown_questions(report) == [`Which Team "Staff" is meant, with Person "Sam"? T1|T3 [0]`]

  second = answer_first(report, "T3")
  expect shown_rows(expenses(lines, [second, first]).report()) == ["P3 T3 - -"]

  // The second answer was about P3, so it doesn't survive a correction of the first.
  corrected = chose("P4", lines[0])
  expect shown_rows(expenses(lines, [first, second, corrected]).report()) == ["P4 ? - -"]
}

test "an answer that the row rules out is refused" {
  expect chose("P6", "Sam,Accounts,Finance,,1") fails NotAChoice { key: "P6" }
  expect chose("D1", "Sam,Accounts,Finance,,1") fails NotAChoice { key: "D1" }
}

test "an answer isn't used for another name of the same records" {
  var job = expenses([",,,Springfield,1", ",,,Spfld,2"], [chose("C2", ",,,Springfield,1")])
  for key in ["C1", "C2"] { job.catalog.add_alias("city", key, "Spfld") }
  expect shown_rows(job.report()) == ["- - - C2", "- - - ?"]
}

test "an answer isn't used for another column, or for another collection's keys" {
  (heading, collection, expected) =
    each(("City", "city", "C2"), ("Born in", "city", "?"), ("City", "county", "?"))
  answers = [chose("C2", ",,,Springfield,1")]
  var job = with_one_column(Column { heading, collection }, ["Springfield"], answers)
  job.catalog.add_collection("county")
  for key in ["C1", "C2"] { job.catalog.add_record("county", key, "Springfield") }
  expect shown_rows(job.report()) == [Text(expected)]
}

test "a column that's given as context keeps answers apart" {
  lines = ["62701,Springfield", "01101,Springfield", " 62701,springfield", ",Springfield"]
  var job = with_one_column(Column { ..city, context: ["Zip"] }, lines)
  job.header.insert(0, "Zip")
  expect shown_questions(job.report()) == [
    `Which City "Springfield" is meant, with Zip "62701"? C1|C2 [0, 2]`,
    `Which City "Springfield" is meant, with Zip "01101"? C1|C2 [1]`,
    `Which City "Springfield" is meant? C1|C2 [3]`,
  ]

  job.answer("C1")
  expect shown_rows(job.report()) == ["C1", "?", "C1", "?"]
  expect Import { ..job, header: ["City"], rows: [] }.report() fails :missing_heading("Zip")
}

test "a question is asked again when its choices change, and only then" {
  var job = expenses([",,,Springfield,1"])
  job.answer("C2")
  job.catalog.add_record("city", "C4", "Salem")
  expect shown_rows(job.report()) == ["- - - C2"]
  job.catalog.add_record("city", "C5", "Springfield")
  expect shown_rows(job.report()) == ["- - - ?"]
}

test "saved answers work with a catalog that was loaded in another order" {
  lines = [",,,Springfield,1"]
  saved = json.encode([chose("C2", lines[0])])
  expect saved
    == `[{"topic":{"asked":"City","facts":[{"heading":"City","collection":"city",`
      + `"open_name":"springfield","keys":["C1","C2"]}],"plain":[]},"key":"C2"}]`

  var catalog = Catalog.new()
  for name in ["city", "dept", "team", "person"] { catalog.add_collection(name) }
  catalog.add_relation("works in", from: "person", to: "team")
  catalog.add_relation("belongs to", from: "team", to: "dept")
  for key in ["C2", "C1"] { catalog.add_record("city", key, "Springfield") }
  job = Import { ..expenses(lines, json.decode<List<Answer>>(saved)), catalog }
  expect shown_rows(job.report()) == ["- - - C2"]

  expect json.decode<List<Answer>>(saved.replace(`"key":"C2"`, `"key":"C3"`)) fails json.Error {
    ..,
  }
}

test "a name that's down to one record is asked about, if an old answer chose another" {
  var job = with_one_column(city, ["Springfield"], [chose("C2", ",,,Springfield,1")])
  job.catalog = Catalog.new()
  job.catalog.add_collection("city")
  job.catalog.add_record("city", "C1", "Springfield")
  expect shown_rows(job.report()) == ["?"]
  expect job.report().questions[0].issue is :ambiguous(found) and found.earlier_key == "C2"
}

test "an answer isn't used by a layout that lacks a cell which it went by" {
  var job = expenses(["Sam,Accounts,,,1"])
  person = Column { heading: "Person", collection: "person" }
  if each(false, true) {
    job.layout = Layout { columns: [Column { ..person, context: ["Amount"] }], links: [] }
  }

  job.answer("P3")
  job.layout = Layout { columns: [person], links: [] }
  expect shown_questions(job.report()) == [`Which Person "Sam" is meant? P3|P4|P6 [0]`]
}
