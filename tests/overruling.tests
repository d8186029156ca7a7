// What becomes of saved answers when the catalog changes under them.
import byname { Answer, NotAChoice }
import ./company { company }
import ./imports { Import, answer_first, shown_questions, shown_rows }

// The company's only people are called Sam. Each of `sams` is the key of one, followed by the keys
// of their teams. A line has a Person and a Team, and any third cell is an Email.
fn with_sams(sams: [Str], lines: [Str], answers: [Answer] = []) -> Import {
  var job = Import.new(lines)
  job.catalog = company(sams.map(sam => {
    (key, teams) = sam.cut(' ')
    (Text(key), Text("Sam"), Text(teams else ""))
  }))

  job.header.truncate(2)
  job.layout.columns.truncate(2)
  job.layout.links.truncate(1)
  if job.rows[0].size == 3 { job.add_email() }
  job.answers.extend(answers)
  job
}

fn chose(key: Str, sams: [Str], line: Str, answers: [Answer] = []) -> Answer {
  with_sams(sams, [line], answers).answer_for(key)
}

fn p1_in_payroll() -> Answer { chose("P1", ["P1 T3", "P2 T3"], "Sam,Payroll") }

test "a name doesn't go to the record that was turned down, until that's confirmed" {
  lines = ["Sam,Payroll", "SAM,Wages"]
  report = with_sams(["P2 T3"], lines, [p1_in_payroll()]).report()
  expect shown_rows(report) == ["? ?", "? ?"]
  expect shown_questions(report)
    == [`Person "Sam" was P1 before, with Team "Payroll". Is P2 meant now? P2 [0, 1]`]
  expect answer_first(report, "P1") fails NotAChoice { key: "P1" }

  confirmed = with_sams(["P2 T3"], lines, [p1_in_payroll(), answer_first(report, "P2")]).report()
  expect shown_rows(confirmed) == ["P2 T3", "P2 T3"] and confirmed.questions == []
}

test "a name that has no context is asked about again too" {
  answers = [chose("P1", ["P1", "P2"], "Sam,")]
  report = with_sams(["P2"], ["Sam,"], answers).report()
  expect shown_rows(report) == ["? -"]
  expect shown_questions(report) == [`Person "Sam" was P1 before. Is P2 meant now? P2 [0]`]
}

test "a record that has moved is asked about where it was, and resolves where it is" {
  report =
    with_sams(["P1 T1", "P2 T3"], ["Sam,Payroll", "Sam,Accounts"], [p1_in_payroll()]).report()
  expect shown_rows(report) == ["? ?", "P1 T1"]
  expect shown_questions(report)
    == [`Person "Sam" was P1 before, with Team "Payroll". Is P2 meant now? P2 [0]`]
}

test "a name resolves if just the record that was chosen is left" {
  report = with_sams(["P1 T3"], ["Sam,Payroll"], [p1_in_payroll()]).report()
  expect shown_rows(report) == ["P1 T3"] and report.questions == []
}

test "a linked cell that was open counts by its name, though just one record fits it now" {
  first = chose("P1", ["P1 T1", "P2 T2"], "Sam,Accounts")
  report = with_sams(["P2 T2"], ["Sam,Accounts"], [first]).report()
  expect shown_rows(report) == ["? ?"]
  expect shown_questions(report)
    == [`Person "Sam" was P1 before, with Team "Accounts". Is P2 meant now? P2 [0]`]

  confirmed = with_sams(["P2 T2"], ["Sam,Accounts"], [first, answer_first(report, "P2")]).report()
  expect shown_rows(confirmed) == ["P2 T2"] and confirmed.questions == []
}

test "an older answer doesn't come back when a newer one's record has gone" {
  sams = ["P1 T3", "P2 T3", "P3 T3"]
  var answers: List<Answer> = [p1_in_payroll()]
  answers.push(chose("P3", sams, "Sam,Payroll", answers))
  report = with_sams(sams[..2], ["Sam,Payroll"], answers).report()
  expect shown_rows(report) == ["? T3"]
  expect shown_questions(report) == [`Which Person "Sam" is meant, with Team "Payroll"? P1|P2 [0]`]

  answers.push(answer_first(report, "P2"))
  expect shown_rows(with_sams(sams[..2], ["Sam,Payroll"], answers).report()) == ["P2 T3"]
}

test "an answer holds back just the rows that have its context cells" {
  answers = [chose("P1", ["P1 T3", "P2 T3"], "Sam,Payroll,a")]
  report = with_sams(["P2 T3"], ["Sam,Payroll,a", "Sam,Payroll,b"], answers).report()
  expect shown_rows(report) == ["? ?", "P2 T3"]
  expect shown_questions(report)
    == [`Person "Sam" was P1 before, with Team "Payroll" and Email "a". Is P2 meant now? P2 [0]`]
}

test "once an answer has settled a name, another row's answer isn't about it" {
  sams = ["P1 T1", "P2 T1", "P3 T2"]
  answers: List<Answer> = [chose("P1", sams, "Sam,Accounts"), chose("P2", sams, "Sam,Ledger")]
  report =
    with_sams(sams, ["Sam,Accounts", "Sam,Ledger"], each(answers, answers.reversed())).report()
  expect shown_rows(report) == ["P1 T1", "P2 T1"] and report.questions == []
}

test "a question with one choice comes before any other about its cells" {
  var answers: List<Answer> = [chose("P1", ["P1 T1", "P2 T2"], "Sam,Accounts")]
  report = with_sams(["P2 T1 T2"], ["Sam,Accounts"], answers).report()
  expect shown_questions(report)
    == [`Person "Sam" was P1 before, with Team "Accounts". Is P2 meant now? P2 [0]`]

  answers.push(answer_first(report, "P2"))
  expect shown_questions(with_sams(["P2 T1 T2"], ["Sam,Accounts"], answers).report())
    == [`Which Team "Accounts" is meant, with Person "Sam"? T1|T2 [0]`]
}

test "each name that would overrule an answer is asked about, in the layout's order" {
  var answers: List<Answer> = [
    chose("T2", ["P1 T1", "P2 T2 T3"], "Sam,Staff"),
    chose("P1", ["P1 T1", "P2 T2"], "Sam,Staff"),
  ]

  if each(false, true) { answers.reverse() }
  first = with_sams(["P3 T3"], ["Sam,Staff"], answers).report()
  expect shown_questions(first)
    == [`Person "Sam" was P1 before, with Team "Staff". Is P3 meant now? P3 [0]`]

  answers.push(answer_first(first, "P3"))
  second = with_sams(["P3 T3"], ["Sam,Staff"], answers).report()
  expect shown_questions(second)
    == [`Team "Staff" was T2 before, with Person "Sam". Is T3 meant now? T3 [0]`]

  answers.push(answer_first(second, "T3"))
  expect shown_rows(with_sams(["P3 T3"], ["Sam,Staff"], answers).report()) == ["P3 T3"]
}

test "a follow-up's answer isn't overruled, though the first answer still applies" {
  sams = ["P1 T1 T2", "P2 T1 T2"]
  first = chose("P1", sams, "Sam,Accounts")
  answers = [first, chose("T1", sams, "Sam,Accounts", [first])]
  report = with_sams(["P1 T2", "P2 T1 T2"], ["Sam,Accounts"], answers).report()
  expect shown_rows(report) == ["? ?"]
  expect shown_questions(report)
    == [`Team "Accounts" was T1 before, with Person "Sam". Is T2 meant now? T2 [0]`]
}

test "an answer stops being about its name once an answer is used for one of its open cells" {
  sams = ["P1 T1", "P2 T2"]
  answers = [chose("P1", sams, "Sam,Staff"), chose("T3", ["P1 T1", "P2 T2 T3"], "Sam,Staff")]
  expect shown_rows(with_sams(sams, ["Sam,Staff"], answers).report()) == ["P1 T1"]
}

test "rows that now have one context share a question, which has the first row's earlier key" {
  answers = [p1_in_payroll(), chose("P3", ["P2 T3", "P3 T1"], "Sam,Staff")]
  expect shown_questions(with_sams(["P2 T3"], ["Sam,Staff", "Sam,Payroll"], answers).report())
    == [`Person "Sam" was P3 before, with Team "Staff". Is P2 meant now? P2 [0, 1]`]
}

test "if two rows' answers come to be about one name, the last counts" {
  sams = ["P1 T1", "P2 T1", "P3 T2"]
  answers: List<Answer> = [chose("P1", sams, "Sam,Accounts"), chose("P2", sams, "Sam,Ledger")]
  expect shown_rows(with_sams(["P2 T1"], ["Sam,Accounts"], answers).report()) == ["P2 T1"]
  expect shown_rows(with_sams(["P2 T1"], ["Sam,Accounts"], answers.reversed()).report()) == ["? ?"]
}

test "a question that comes back for one row replaces the answer for each row that has it" {
  sams = ["P1 T1", "P2 T1"]
  lines = ["Sam,Ledger", "Sam,Accounts"]
  var answers: List<Answer> = [
    chose("P1", sams, lines[0]),
    chose("P3", ["P1 T1", "P3 T2"], lines[1]),
  ]
  report = with_sams(sams, lines, answers).report()
  expect shown_rows(report) == ["P1 T1", "? T1"]

  answers.push(answer_first(report, "P2"))
  expect shown_rows(with_sams(sams, lines, answers).report()) == ["P2 T1", "P2 T1"]
}
