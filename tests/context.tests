// The columns that a layout gives as `context` decide which rows an answer reaches.
import byname { Answer, Column, Layout, Link, Report }
import json
import ./company { company_without }
import ./imports { Import, answer_first, shown_questions, shown_rows, split_rows }
import ./office { office }

const layout = Layout {
  columns: [
    Column { heading: "Person", collection: "person", context: ["Email", "Phone"] },
    Column { heading: "Team", collection: "team", context: ["Floor", "Room"] },
    Column { heading: "City", collection: "city", context: ["Zip"] },
  ],
  links: [Link { from: "Person", relation: "works in", to: "Team" }],
}

const header: List<Text> = ["Person", "Team", "City", "Email", "Phone", "Floor", "Room", "Zip"]

// Answers for one Sam Roy in Payroll, and says whether that settles another on a later sheet. Each
// argument has the five context cells.
fn is_reused(asked: Str, later: Str) -> Bool {
  first = byname.resolve(office(), layout, header, split_rows(["Sam Roy,Payroll,,{asked}"]))
  rows = split_rows(["Sam Roy,Payroll,,{later}"])
  report = byname.resolve(office(), layout, header, rows, [answer_first(first, "sam2")])
  report.rows[0][0] == :key("sam2")
}

test "every context heading of every linked column keeps answers apart" {
  other = each("x,b,c,d,e", "a,x,c,d,e", "a,b,x,d,e", "a,b,c,x,e", "a,,c,d,e", "a,b,c,,e")
  expect not is_reused("a,b,c,d,e", other)
  expect not is_reused(other, "a,b,c,d,e")
}

test "the same text under another context heading is another context" {
  expect not is_reused("7,,,,", each(",7,,,", ",,7,,", ",,,7,"))
  expect not is_reused("a,b,,,", "b,a,,,")
}

test "spelling, and the context of an unlinked column, don't keep answers apart" {
  expect is_reused("a,b,c,d,e", each("a,b,c,d,e", " A,B ,C,D,e", "a,b,c,d,x"))
  expect is_reused("a,,,,", "a, ,\u{200b},,")
}

test "a question shows the context of all its linked columns" {
  rows = split_rows(["Sam Roy,Payroll,Boston,a,b,,d,e"])
  expect shown_questions(byname.resolve(office(), layout, header, rows)) == [
    `Which Person "Sam Roy" is meant, with Team "Payroll" and Email "a" and Phone "b" and Room "d"?`
      + " sam1|sam2 [0]",
  ]
}

test "a follow-up's answer stays in its own context" {
  rows = split_rows(["Sam Roy,Staff,,a,,,,", "Sam Roy,Staff,,b,,,,"])
  var answers =
    rows.map(row => answer_first(byname.resolve(office(), layout, header, [row]), "sam1"))
  answers.push(answer_first(byname.resolve(office(), layout, header, rows, answers), "fin-pay"))
  expect shown_rows(byname.resolve(office(), layout, header, rows, answers))
    == ["sam1 fin-pay -", "sam1 ? -"]
}

test "a linked cell that's given as context too is shown once" {
  var by_team = copy layout
  by_team.columns[0].context.push("team")
  rows = split_rows(["Sam Roy,Payroll,,,,,,"])
  expect shown_questions(byname.resolve(office(), by_team, header, rows))
    == [`Which Person "Sam Roy" is meant, with Team "Payroll"? sam1|sam2 [0]`]
}

// A person tells the Springfields apart by the team, though no link joins the two.
const city_by_team = Layout {
  columns: [
    Column { heading: "City", collection: "city", context: ["Team"] },
    Column { heading: "Team", collection: "team", context: ["Floor"] },
    Column { heading: "Dept", collection: "department" },
  ],
  links: [Link { from: "Team", relation: "belongs to", to: "Dept" }],
}

fn resolve_by_team(lines: [Str], answers: [Answer] = []) -> Report {
  headings: List<Text> = ["City", "Team", "Dept", "Floor"]
  byname.resolve(office(), city_by_team, headings, split_rows(lines), answers)
}

test "an answer that goes by a team doesn't reach another team of the same name" {
  lines = ["Springfield,Accounts,Finance,", "Springfield,Accounts,Sales,"]
  answers = [answer_first(resolve_by_team(lines[..1]), "il")]
  expect shown_rows(resolve_by_team(lines, answers)) == ["il fin-acc fin", "? sales-acc sales"]
  expect shown_rows(resolve_by_team(lines)) == ["? fin-acc fin", "? sales-acc sales"]
  expect shown_questions(resolve_by_team(lines)) == [
    `Which City "Springfield" is meant, with Team "Accounts" and Dept "Finance"? il|ma [0]`,
    `Which City "Springfield" is meant, with Team "Accounts" and Dept "Sales"? il|ma [1]`,
  ]
}

test "a team that has no namesake is all the context that's needed" {
  lines = ["Springfield,Payroll,Finance,1", "Springfield,Payroll,,2"]
  expect shown_questions(resolve_by_team(lines))
    == [`Which City "Springfield" is meant, with Team "Payroll"? il|ma [0, 1]`]
}

// Adds City, which is linked to State. There's one Chicago, and there are two Springfields.
fn with_cities(lines: [Str]) -> Import {
  var job = Import.new(lines)
  job.add_cities()
  job.header.extend(["City", "State"])
  job.layout.columns.push(Column { heading: "City", collection: "city" })
  job.layout.columns.push(Column { heading: "State", collection: "state" })
  job.layout.links.push(Link { from: "City", relation: "is in", to: "State" })
  job
}

fn Import.add_cities(edit self) {
  for name in ["city", "state"] { @catalog.add_collection(name) }
  @catalog.add_relation("is in", from: "city", to: "state")
  @catalog.add_record("state", "S1", "Illinois")
  @catalog.add_alias("state", "S1", "IL")
  @catalog.add_record("state", "S2", "Ohio")
  cities = [("C1", "Chicago", "S1"), ("C2", "Springfield", "S1"), ("C3", "Springfield", "S2")]
  for (key, name, state) in cities {
    @catalog.add_record("city", key, name)
    @catalog.relate("is in", key, state)
  }
}

fn Import.lose(edit self, person: Str) {
  @catalog = company_without(person)
  @add_cities()
}

// Person has no link. City counts as its own context, or else as Team's.
fn by_team_and_city(lines: [Str], is_teams: Bool = false) -> Import {
  var job = with_cities(lines)
  _ = job.layout.links.remove(0)
  job.layout.columns[0].context = ["Team"]
  job.layout.columns[if is_teams { 1 } else { 0 }].context.push("City")
  job
}

test "a context name that isn't shared brings in no cells, even beside one that is" {
  lines = [
    "Sam,Accounts,Finance,Chicago,Illinois",
    "Sam,Accounts,Finance,Chicago,IL",
    "Sam,Accounts,Finance,Chicago,",
    "Sam,Accounts,Sales,Chicago,IL",
  ]

  var job = by_team_and_city(lines, is_teams: each(false, true))
  shown = `with Team "Accounts" and City "Chicago" and Dept "Finance"`
  expect shown_questions(job.report())[0]
    == "Which Person \"Sam\" is meant, {shown}? P3|P4 [0, 1, 2]"

  job.answer("P4")
  expect shown_rows(job.report())
    == ["P4 T1 D1 C1 S1", "P4 T1 D1 C1 S1", "P4 T1 D1 C1 -", "? T2 D2 C1 S1"]

  job.lose("P4")
  expect shown_questions(job.report())
    == ["Person \"Sam\" was P4 before, {shown}. Is P3 meant now? P3 [0, 1, 2]"]
}

test "an empty context cell isn't a shared name, even if records have an empty alias" {
  var job = by_team_and_city(["Sam,Payroll,,,IL", "Sam,Payroll,,,Ohio"])
  for key in ["C2", "C3"] { job.catalog.add_alias("city", key, "") }
  expect job.report().questions.map(question => question.rows) == [[0, 1]]
}

test "an old answer lapses just if it went by a cell that doesn't count" {
  (city, expected) = each(("chicago", "? T1 D1 C1 S1"), ("springfield", "P4 T1 D1 C2 S1"))
  saved = `{"topic":{"asked":"Person","facts":[`
    + `{"heading":"Person","collection":"person","open_name":"sam","keys":["P3","P4"]}],"plain":[`
    + `["Team","accounts"],["City","TOWN"],["Team","accounts"],["Dept","finance"],`
    + `["City","TOWN"],["State","il"]]},"key":"P4"}`

  var job = by_team_and_city(["Sam,Accounts,Finance,{city},IL"])
  job.answers.push(json.decode<Answer>(saved.replace("TOWN", city)))
  expect shown_rows(job.report()) == [Text(expected)]
}

// Springfield brings in Person as its context, and "Sam" is shared only until P4 leaves.
test "an answer outlasts its record, where two columns are each other's context" {
  var job = with_cities(["Sam,Payroll,Finance,Springfield,IL"])
  job.layout.columns[0].context = ["City"]
  job.layout.columns[3].context = ["Person"]
  job.answer("P4")
  expect shown_rows(job.report()) == ["P4 T3 D1 C2 S1"]

  job.lose("P4")
  expect job.report().questions[0].issue is :ambiguous(found) and found.earlier_key == "P4"

  job.answer("P3")
  expect shown_rows(job.report()) == ["P3 T3 D1 C2 S1"]
}
