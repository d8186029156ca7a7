// Which corrections can be made, and which cells they change.
import byname { Correction, Link }
import json
import ./company { company, company_without }
import ./imports { Import, shown_corrected, shown_questions, shown_rows, split_rows }

test "a correction covers the rows that were picked, and the report lists their cells" {
  var job = Import.new(["Jon Roy,Payroll,Finance", "Jon Roy,Accounts,Sales", "JON ROY,Payroll,"])
  job.correct("John Roy", rows: [0, 2])
  report = job.report()
  expect shown_rows(report) == ["P1 T3 D1", "? ? ?", "P1 T3 -"]
  expect shown_corrected(report) == ["0 Person: Jon Roy > John Roy", "2 Person: JON ROY > John Roy"]
  expect shown_questions(report) == [`No person is called "Jon Roy". Which is meant? [1]`]
}

test "a later sheet's row is corrected only if its linked cells were typed the same way" {
  var job = Import.new(["Jon Roy,Payroll,Finance", "JON ROY,Payroll,"])
  job.correct("John Roy")
  job.rows = split_rows(["jon roy,PAYROLL,finance", "Jon Roy,Payroll,Fin", "Jon Roy,,"])
  expect shown_rows(job.report()) == ["P1 T3 D1", "? ? ?", "? - -"]
  expect shown_questions(job.report()) == [`No person is called "Jon Roy". Which is meant? [1, 2]`]
}

test "the context of any linked column has to match, and other cells needn't" {
  var job = Import.new(["Jon Roy,Payroll,Finance,a,1,Ann"])
  job.header.extend(["Email", "Amount"])
  job.add_column("Payee", "person")
  job.layout.columns[each(0, 2)].context = ["Email"]
  job.correct("John Roy")
  job.rows = split_rows(["A,2,", "b,1,Ann", ",1,Ann"]).map(rest => job.rows[0][..3] + rest)
  expect shown_rows(job.report()) == ["P1 T3 D1 -", "? ? ? P5", "? ? ? P5"]
}

test "the cells that decide a context name count, even if it has no namesake" {
  var job = Import.new([",Payroll,Finance,Anne"])
  job.add_column("Payee", "person", context: ["Team"])
  job.correct("Ann")
  job.rows = split_rows([",Payroll,Finance,Anne", ",Payroll,,Anne"])
  expect shown_rows(job.report()) == ["- T3 D1 P5", "- T3 - ?"]
}

test "a correction goes by its headings, whatever their order or case" {
  var job = Import.new(["Jon Roy,Payroll,"])
  job.correct("John Roy")
  job.header = ["DEPT", "person", "Team"]
  job.layout.columns.reverse()
  job.layout.columns[2].heading = "PERSON"
  job.rows = split_rows([",Jon Roy,Payroll", "Payroll,Jon Roy,"])
  expect shown_corrected(job.report()) == ["0 PERSON: Jon Roy > John Roy"]

  // With Dept no longer linked, other cells count.
  job.layout.links.truncate(1)
  expect job.report().corrected == []
}

test "a name can be corrected to a blank, but not to any other text or in any other row" {
  var job = Import.new(["Ann,n/a,Finance", "John Roy,N/A,"])
  if each(false, true) { job.rows.push(["Ann", "Accounts", ""]) }
  expect job.correct("Nowhere") fails :not_a_name("team", "Nowhere")
  expect job.correct("Finance") fails :not_a_name("team", "Finance")
  expect job.correct("", rows: [0, 2]) fails :not_in_question(2)

  job.rows.truncate(2)
  job.correct("")
  expect shown_rows(job.report()) == ["P5 - D1", "P1 - -"]
  expect shown_corrected(job.report()) == ["0 Team: n/a > ", "1 Team: N/A > "]
}

test "an ambiguous name, or another sheet's question, can't be corrected" {
  var job = Import.new(["Sam,Payroll,"])
  expect job.correct("John Roy") fails :needs_an_answer

  others = Import.new(["Jon Roy,,", "Anne,,"]).report().questions
  expect job.corrector().correct(others[0], "John Roy") fails :not_in_question(0)
  expect job.corrector().correct(others[1], "Ann") fails :not_in_question(1)
}

test "every cell of the collection that holds the name is corrected, linked or not" {
  var job = Import.new([",,,x", "X,x,,x"])
  job.add_column("Payee", "person")
  job.layout.columns.swap(0, 3)
  if each(false, true) {
    job.layout.links.push(Link { from: "Payee", relation: "works in", to: "Team" })
  }

  job.correct("ann")
  expect shown_corrected(job.report())
    == ["0 Payee: x > ann", "1 Payee: x > ann", "1 Person: X > ann"]
}

test "a corrected name shares its questions and answers with one that was typed" {
  var job = Import.new(["Sma,Payroll,Fin", "Sam,Payroll,Finance"])
  job.correct("Sam")
  expect shown_questions(job.report())
    == [`Which Person "Sam" is meant, with Team "Payroll" and Dept "Fin"? P3|P4 [0, 1]`]

  job.answer("P3")
  expect shown_rows(job.report()) == ["P3 T3 D1", "P3 T3 D1"]

  job.catalog = company_without("P3")
  expect shown_questions(job.report()) == [
    `Person "Sam" was P3 before, with Team "Payroll" and Dept "Fin". Is P4 meant now? P4 [0, 1]`,
  ]
}

test "a corrected cell counts by its new text as the context of another column" {
  var job = Import.new([",Acounts,Sales,Sam", ",Accounts,Sales,Sam", ",Acounts,Fin,Sam"])
  job.add_column("Payee", "person", context: ["Team"])
  job.correct("Accounts")
  expect shown_questions(job.report()) == [
    `Which Payee "Sam" is meant, with Team "Accounts" and Dept "Sales"? P3|P4 [0, 1]`,
    `Which Payee "Sam" is meant, with Team "Accounts" and Dept "Fin"? P3|P4 [2]`,
  ]
}

test "a correction is used until the row can be right as it was typed" {
  var job = Import.new(["Jon Roy,Payroll,"])
  job.correct("John Roy")
  job.catalog.add_record("person", "P6", "Jon Roy")
  expect shown_rows(job.report()) == ["P1 T3 -"]

  job.catalog.relate("works in", "P6", "T3")
  expect shown_rows(job.report()) == ["P6 T3 -"] and job.report().corrected == []
}

test "a typo in a linked cell keeps a correction in use for a name that's now right" {
  var job = Import.new(["Jon Roy,Payroll,Finance", "Jon Roy,Payroll,Finanse"])
  job.correct("John Roy")
  job.correct("Finance")
  expect shown_rows(job.report()) == ["P1 T3 D1", "P1 T3 D1"]

  job.catalog.add_record("person", "P6", "Jon Roy")
  job.catalog.relate("works in", "P6", "T3")
  expect shown_rows(job.report()) == ["P6 T3 D1", "P1 T3 D1"]
  expect shown_corrected(job.report())
    == ["1 Person: Jon Roy > John Roy", "1 Dept: Finanse > Finance"]
}

test "a correction reaches a row that wasn't picked, if it differs only in a cell that's ignored" {
  var job = Import.new(["Jon Roy,,,a@x", "Jon Roy,,,b@x"])
  job.header.push("Email")
  job.correct("John Roy", rows: [0])
  expect shown_rows(job.report()) == ["P1 - -", "P1 - -"]
  expect shown_corrected(job.report())
    == ["0 Person: Jon Roy > John Roy", "1 Person: Jon Roy > John Roy"]
}

test "a correction doesn't reach a row that wasn't picked, if it differs in a context cell" {
  var job = Import.new(["Jon Roy,,,a@x", "Jon Roy,,,b@x"])
  job.add_email()
  job.correct("John Roy", rows: [0])
  expect shown_rows(job.report()) == ["P1 - -", "? - -"]
  expect shown_questions(job.report()) == [`No person is called "Jon Roy". Which is meant? [1]`]
}

test "a conflict is corrected in one of its blamed cells, until the catalog ends it" {
  var job = Import.new(["Ann,Payroll,Finance"])
  expect job.correct("Sales", "Dept") fails :not_blamed("Dept")
  expect job.correct("Accounts") fails :needs_a_cell
  expect job.correct("Accounts", "Person") fails :not_a_name("person", "Accounts")

  job.correct("Accounts", each("Team", " TEAM"))
  expect shown_rows(job.report()) == ["P5 T1 D1"]
  expect shown_corrected(job.report()) == ["0 Team: Payroll > Accounts"]

  job.catalog = company([("P5", "Ann", "T3")])
  expect shown_rows(job.report()) == ["P5 T3 D1"] and job.report().corrected == []
}

test "a cell can't be picked for an unknown name, or for a conflict that the row doesn't have" {
  var job = Import.new(["Anne,Payroll,"])
  expect job.correct("Ann", "Person") fails :not_blamed("Person")

  other = Import.new(["Ann,Payroll,"]).report().questions[0]
  expect job.corrector().correct(other, "Accounts", "Team") fails :not_in_question(0)
}

test "correcting a corrected cell replaces its correction, and they never chain" {
  var job = Import.new(["Jon Roy,Payroll,Finance"])
  job.correct("Joan Roy")
  conflict = `Person "Joan Roy" and Team "Payroll" don't go together. Which is wrong?`
  expect shown_questions(job.report()) == ["{conflict} [0]"]

  job.correct("John Roy", "Person")
  job.rows.push(["Joan Roy", "Payroll", "Finance"])
  expect shown_rows(job.report()) == ["P1 T3 D1", "? ? ?"]
  expect shown_corrected(job.report()) == ["0 Person: Jon Roy > John Roy"]
  expect shown_questions(job.report()) == ["{conflict} [1]"]

  job.catalog = company_without("P1")
  expect shown_questions(job.report())
    == [`No person is called "John Roy". Which is meant? [0]`, "{conflict} [1]"]
}

test "a correction doesn't reach a row that only reads like its own once it's corrected" {
  var job = Import.new(["Joan Roy,Payroll,", "Jon Roy,Payroll,"])
  job.correct("John Roy", "Person")
  job.correct("Joan Roy")
  if each(false, true) { job.corrections.reverse() }
  expect shown_rows(job.report()) == ["P1 T3 -", "? ? -"]
}

test "correcting a cell back to the name that was typed leaves it as it was" {
  var job = Import.new(["Ann,Payroll,"])
  job.correct("Joan Roy", "Person")
  job.correct(each("Ann", "ANN"), "Person")
  expect job.report() == Import.new(["Ann,Payroll,"]).report()
}

test "a correction that was saved by this version is read, unless it has lost a cell" {
  saved = `[{"text":"John Roy","covers":[{"heading":"person",`
    + `"headings":["dept","person","team"],"rows":[["","jon roy","payroll"]]}]}]`
  var job = Import.new(["Jon Roy,Payroll,"])
  job.corrections = json.decode<List<Correction>>(saved)
  expect shown_rows(job.report()) == ["P1 T3 -"]
  expect json.decode<List<Correction>>(saved.replace(`"",`, "")) fails json.Error { .. }
}
