// The columns that a layout gives as `context` decide which rows an answer reaches.
import byname { Answer, Column, Layout, Link }
import json
import ./company { company_without }
import ./imports { Import, expenses, shown_corrected, shown_questions, shown_rows }

// Each line has a Person, a Team and a City, and then five cells that they have as their context.
fn with_contexts(lines: [Str], answers: [Answer] = []) -> Import {
  layout = Layout {
    columns: [
      Column { heading: "Person", collection: "person", context: ["Email", "Phone"] },
      Column { heading: "Team", collection: "team", context: ["Floor", "Room"] },
      Column { heading: "City", collection: "city", context: ["Zip"] },
    ],
    links: [Link { from: "Person", relation: "works in", to: "Team" }],
  }

  header: List<Text> = ["Person", "Team", "City", "Email", "Phone", "Floor", "Room", "Zip"]
  Import { ..expenses(lines, answers), layout, header }
}

// Answers for one Sam in Payroll, and says whether that settles another on a later sheet. Each
// argument has the five context cells.
fn is_reused(asked: Str, later: Str) -> Bool {
  answer = with_contexts(["Sam,Payroll,,{asked}"]).answer_for("P4")
  with_contexts(["Sam,Payroll,,{later}"], [answer]).report().rows[0][0] == :key("P4")
}

test "every context heading of every linked column keeps answers apart" {
  other = each("x,b,c,d,e", "a,x,c,d,e", "a,b,x,d,e", "a,b,c,x,e", "a,,c,d,e", "a,b,c,,e")
  expect not is_reused("a,b,c,d,e", other)
  expect not is_reused(other, "a,b,c,d,e")
}

test "the same text under another context heading is another context" {
  expect not is_reused("7,,,,", each(",7,,,", ",,7,,", ",,,7,"))
  expect not is_reused("a,b,,,", "b,a,,,")
}

test "spelling, and the context of an unlinked column, don't keep answers apart" {
  expect is_reused("a,b,c,d,e", each("a,b,c,d,e", " A,B ,C,D,e", "a,b,c,d,x"))
  expect is_reused("a,,,,", "a, ,\u{200b},,")
}

test "a question shows the context of all its linked columns" {
  expect shown_questions(with_contexts(["Sam,Payroll,Chicago,a,b,,d,e"]).report()) == [
    `Which Person "Sam" is meant, with Team "Payroll" and Email "a" and Phone "b" and Room "d"?`
      + " P3|P4 [0]",
  ]
}

test "a follow-up's answer stays in its own context" {
  lines = ["Sam,Staff,,a,,,,", "Sam,Staff,,b,,,,"]
  var job = with_contexts(lines, lines.map(line => with_contexts([line]).answer_for("P3")))
  job.answer("T3")
  expect shown_rows(job.report()) == ["P3 T3 -", "P3 ? -"]
}

test "a linked cell that's given as context too is shown once" {
  var job = with_contexts(["Sam,Payroll,,,,,,"])
  job.layout.columns[0].context.push("team")
  expect shown_questions(job.report())
    == [`Which Person "Sam" is meant, with Team "Payroll"? P3|P4 [0]`]
}

// A person tells the Springfields apart by the team, though no link joins the two.
fn city_by_team(lines: [Str]) -> Import {
  layout = Layout {
    columns: [
      Column { heading: "City", collection: "city", context: ["Team"] },
      Column { heading: "Team", collection: "team", context: ["Floor"] },
      Column { heading: "Dept", collection: "dept" },
    ],
    links: [Link { from: "Team", relation: "belongs to", to: "Dept" }],
  }

  Import { ..Import.new(lines), layout, header: ["City", "Team", "Dept", "Floor"] }
}

test "an answer that goes by a team doesn't reach another team of the same name" {
  lines = ["Springfield,Accounts,Finance,", "Springfield,Accounts,Sales,"]
  var job = city_by_team(lines)
  expect shown_rows(job.report()) == ["? T1 D1", "? T2 D2"]
  expect shown_questions(job.report()) == [
    `Which City "Springfield" is meant, with Team "Accounts" and Dept "Finance"? C1|C2 [0]`,
    `Which City "Springfield" is meant, with Team "Accounts" and Dept "Sales"? C1|C2 [1]`,
  ]

  job.answers.push(city_by_team(lines[..1]).answer_for("C1"))
  expect shown_rows(job.report()) == ["C1 T1 D1", "? T2 D2"]
}

test "a team that has no namesake is all the context that's needed" {
  lines = ["Springfield,Payroll,Finance,1", "Springfield,Payroll,,2"]
  expect shown_questions(city_by_team(lines).report())
    == [`Which City "Springfield" is meant, with Team "Payroll"? C1|C2 [0, 1]`]
}

// Adds City, which is linked to State. There's one Chicago, and there are two Springfields.
fn with_cities(lines: [Str]) -> Import {
  var job = Import.new(lines)
  job.add_column("City", "city")
  job.add_column("State", "state")
  job.layout.links.push(Link { from: "City", relation: "is in", to: "State" })
  job
}

// Gives Person the context Team, in place of its link.
fn Import.go_by_team(edit self) {
  _ = @layout.links.remove(0)
  @layout.columns[0].context = ["Team"]
}

// Person has no link. City counts as its own context, or else as Team's.
fn by_team_and_city(lines: [Str], is_teams: Bool = false) -> Import {
  var job = with_cities(lines)
  job.go_by_team()
  job.layout.columns[if is_teams { 1 } else { 0 }].context.push("City")
  job
}

test "a context name that isn't shared brings in no cells, even beside one that is" {
  lines = [
    "Sam,Accounts,Finance,Chicago,Illinois",
    "Sam,Accounts,Finance,Chicago,IL",
    "Sam,Accounts,Finance,Chicago,",
    "Sam,Accounts,Sales,Chicago,IL",
  ]

  var job = by_team_and_city(lines, is_teams: each(false, true))
  shown = `with Team "Accounts" and City "Chicago" and Dept "Finance"`
  expect shown_questions(job.report())[0]
    == "Which Person \"Sam\" is meant, {shown}? P3|P4 [0, 1, 2]"

  job.answer("P4")
  expect shown_rows(job.report())
    == ["P4 T1 D1 C3 S1", "P4 T1 D1 C3 S1", "P4 T1 D1 C3 -", "? T2 D2 C3 S1"]

  job.catalog = company_without("P4")
  expect shown_questions(job.report())
    == ["Person \"Sam\" was P4 before, {shown}. Is P3 meant now? P3 [0, 1, 2]"]
}

test "an empty context cell isn't a shared name, even if records have an empty alias" {
  var job = by_team_and_city(["Sam,Payroll,,,IL", "Sam,Payroll,,,Ohio"])
  for key in ["C1", "C2"] { job.catalog.add_alias("city", key, "") }
  expect job.report().questions.map(question => question.rows) == [[0, 1]]
}

test "an old answer lapses just if it went by a cell that doesn't count" {
  (city, expected) = each(("chicago", "? T1 D1 C3 S1"), ("springfield", "P4 T1 D1 C1 S1"))
  saved = `{"topic":{"asked":"Person","facts":[`
    + `{"heading":"Person","collection":"person","open_name":"sam","keys":["P3","P4"]}],"plain":[`
    + `["Team","accounts"],["City","TOWN"],["Team","accounts"],["Dept","finance"],`
    + `["City","TOWN"],["State","il"]]},"key":"P4"}`

  var job = by_team_and_city(["Sam,Accounts,Finance,{city},IL"])
  job.answers.push(json.decode<Answer>(saved.replace("TOWN", city)))
  expect shown_rows(job.report()) == [Text(expected)]
}

// Springfield brings in Person as its context, and "Sam" is shared only until P4 leaves.
test "an answer outlasts its record, where two columns are each other's context" {
  var job = with_cities(["Sam,Payroll,Finance,Springfield,IL"])
  job.layout.columns[0].context = ["City"]
  job.layout.columns[3].context = ["Person"]
  job.answer("P4")
  expect shown_rows(job.report()) == ["P4 T3 D1 C1 S1"]

  job.catalog = company_without("P4")
  expect job.report().questions[0].issue is :ambiguous(found) and found.earlier_key == "P4"

  job.answer("P3")
  expect shown_rows(job.report()) == ["P3 T3 D1 C1 S1"]
}

test "a context that leads back to a shared name brings in that name's linked cells as text" {
  var job = Import.new(["Sam,Payroll,Finance,Springfield", "Sam,Payroll,Fin,Springfield"])
  job.add_column("City", "city", context: ["Person"])
  job.layout.columns[0].context = ["City"]
  expect job.report().questions.map(question => question.rows) == [[0], [0], [1], [1]]

  job.layout.columns[3].context = []
  expect job.report().questions.map(question => question.rows) == [[0, 1], [0, 1]]
}

test "when a context name gains a namesake, an answer lapses just where a cell starts counting" {
  var job = Import.new(["Sam,Payroll,", "Sam,Payroll,Finance"])
  job.go_by_team()
  expect shown_questions(job.report())
    == [`Which Person "Sam" is meant, with Team "Payroll"? P3|P4 [0, 1]`]

  job.answer("P4")
  job.catalog.add_record("team", "T4", "Payroll")
  job.catalog.relate("belongs to", "T4", "D2")
  expect shown_rows(job.report()) == ["P4 ? -", "? T3 D1"]
  expect shown_questions(job.report()) == [
    `Which Team "Payroll" is meant? T3|T4 [0]`,
    `Which Person "Sam" is meant, with Team "Payroll" and Dept "Finance"? P3|P4 [1]`,
  ]
}

test "a row whose context cell is corrected gets the answer for its new context" {
  var job = Import.new(["Sam,Payrol,Finance", "Sam,Payroll,Finance"])
  job.go_by_team()
  job.answer("P3")
  job.answers.push(Import { ..job, rows: job.rows[1..] }.answer_for("P4"))
  expect shown_rows(job.report()) == ["P3 ? ?", "P4 T3 D1"]

  job.correct("Payroll")
  expect shown_rows(job.report()) == ["P4 T3 D1", "P4 T3 D1"] and job.report().questions == []
  expect shown_corrected(job.report()) == ["0 Team: Payrol > Payroll"]
}

test "an answer is saved with its context cells folded, in the order of their headings" {
  var job = Import.new(["SAM,Payroll,Fin,S@x,1"])
  job.header.extend(["Email", "Phone"])
  job.layout.columns[0].context = ["Phone", "Email"]
  :ambiguous(found) = job.report().questions[0].issue else panic("there are two Sams")
  expect json.encode(found.answer("P4"))
    == `{"topic":{"asked":"Person","facts":[`
      + `{"heading":"Person","collection":"person","open_name":"sam","keys":["P3","P4"]},`
      + `{"heading":"Team","collection":"team","keys":["T3"]},`
      + `{"heading":"Dept","collection":"dept","keys":["D1"]}],`
      + `"plain":[["email","s@x"],["phone","1"]]},"key":"P4"}`
}
