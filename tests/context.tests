// The columns that a layout gives as `context` decide which rows an answer reaches.
import byname { Answer, Column, Layout, Link, Report }
import ./office { answer_first, office, shown_questions, shown_rows, split_rows }

const layout = Layout {
  columns: [
    Column { heading: "Person", collection: "person", context: ["Email", "Phone"] },
    Column { heading: "Team", collection: "team", context: ["Floor", "Room"] },
    Column { heading: "City", collection: "city", context: ["Zip"] },
  ],
  links: [Link { from: "Person", relation: "works in", to: "Team" }],
}

const header: List<Text> = ["Person", "Team", "City", "Email", "Phone", "Floor", "Room", "Zip"]

// Answers for one Sam Roy in Payroll, and says whether that settles another on a later sheet. Each
// argument has the five context cells.
fn is_reused(asked: Str, later: Str) -> Bool {
  first = byname.resolve(office(), layout, header, split_rows(["Sam Roy,Payroll,,{asked}"]))
  rows = split_rows(["Sam Roy,Payroll,,{later}"])
  report = byname.resolve(office(), layout, header, rows, [answer_first(first, "sam2")])
  report.rows[0][0] == :key("sam2")
}

test "every context heading of every linked column keeps answers apart" {
  other = each("x,b,c,d,e", "a,x,c,d,e", "a,b,x,d,e", "a,b,c,x,e", "a,,c,d,e", "a,b,c,,e")
  expect not is_reused("a,b,c,d,e", other)
  expect not is_reused(other, "a,b,c,d,e")
}

test "the same text under another context heading is another context" {
  expect not is_reused("7,,,,", each(",7,,,", ",,7,,", ",,,7,"))
  expect not is_reused("a,b,,,", "b,a,,,")
}

test "spelling, and the context of an unlinked column, don't keep answers apart" {
  expect is_reused("a,b,c,d,e", each("a,b,c,d,e", " A,B ,C,D,e", "a,b,c,d,x"))
  expect is_reused("a,,,,", "a, ,\u{200b},,")
}

test "a question shows the context of all its linked columns" {
  rows = split_rows(["Sam Roy,Payroll,Boston,a,b,,d,e"])
  expect shown_questions(byname.resolve(office(), layout, header, rows)) == [
    `Which Person "Sam Roy" is meant, with Team "Payroll" and Email "a" and Phone "b" and Room "d"?`
      + " sam1|sam2 [0]",
  ]
}

test "a follow-up's answer stays in its own context" {
  rows = split_rows(["Sam Roy,Staff,,a,,,,", "Sam Roy,Staff,,b,,,,"])
  var answers =
    rows.map(row => answer_first(byname.resolve(office(), layout, header, [row]), "sam1"))
  answers.push(answer_first(byname.resolve(office(), layout, header, rows, answers), "fin-pay"))
  expect shown_rows(byname.resolve(office(), layout, header, rows, answers))
    == ["sam1 fin-pay -", "sam1 ? -"]
}

test "a linked cell that's given as context too is shown once" {
  var by_team = copy layout
  by_team.columns[0].context.push("team")
  rows = split_rows(["Sam Roy,Payroll,,,,,,"])
  expect shown_questions(byname.resolve(office(), by_team, header, rows))
    == [`Which Person "Sam Roy" is meant, with Team "Payroll"? sam1|sam2 [0]`]
}

// A person tells the Springfields apart by the team, though no link joins the two.
const city_by_team = Layout {
  columns: [
    Column { heading: "City", collection: "city", context: ["Team"] },
    Column { heading: "Team", collection: "team", context: ["Floor"] },
    Column { heading: "Dept", collection: "department" },
  ],
  links: [Link { from: "Team", relation: "belongs to", to: "Dept" }],
}

fn resolve_by_team(lines: [Str], answers: [Answer] = []) -> Report {
  headings: List<Text> = ["City", "Team", "Dept", "Floor"]
  byname.resolve(office(), city_by_team, headings, split_rows(lines), answers)
}

test "an answer that goes by a team doesn't reach another team of the same name" {
  lines = ["Springfield,Accounts,Finance,", "Springfield,Accounts,Sales,"]
  answers = [answer_first(resolve_by_team(lines[..1]), "il")]
  expect shown_rows(resolve_by_team(lines, answers)) == ["il fin-acc fin", "? sales-acc sales"]
  expect shown_rows(resolve_by_team(lines)) == ["? fin-acc fin", "? sales-acc sales"]
  expect shown_questions(resolve_by_team(lines)) == [
    `Which City "Springfield" is meant, with Team "Accounts" and Dept "Finance"? il|ma [0]`,
    `Which City "Springfield" is meant, with Team "Accounts" and Dept "Sales"? il|ma [1]`,
  ]
}

test "a team that has no namesake is all the context that's needed" {
  lines = ["Springfield,Payroll,Finance,1", "Springfield,Payroll,,2"]
  expect shown_questions(resolve_by_team(lines))
    == [`Which City "Springfield" is meant, with Team "Payroll"? il|ma [0, 1]`]
}
