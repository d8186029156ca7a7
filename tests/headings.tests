// The order and spelling of a layout's headings are no part of an answer's context.
import byname { Answer }
import json
import ./company { company_without }
import ./imports { Import, shown_questions, shown_rows }

// P4 for "Sam, Payroll, Finance", as an earlier version saved it.
fn old_answer(context: Str) -> Answer {
  json.decode<Answer>(
    `{"topic":{"asked":"Person","facts":[`
      + `{"heading":"Person","collection":"person","open_name":"sam","keys":["P3","P4"]},`
      + `{"heading":"Team","collection":"team","keys":["T3"]},`
      + `{"heading":"Dept","collection":"dept","keys":["D1"]}],"plain":`
      + context
      + `},"key":"P4"}`
  )
}

fn Import.list_team_first(edit self) {
  @layout.columns.swap(0, 1)
  @layout.columns[1].heading = "PERSON"
  @layout.columns[2].heading = "DEPT"
}

test "an answer outlasts a new order and spelling of the columns" {
  var job = Import.new(["Sam,Payroll,Finance"])
  first_layout = job.layout
  if each(false, true) { job.answers.push(old_answer("[]")) } else { job.answer("P4") }

  job.list_team_first()
  expect shown_rows(job.report()) == ["T3 P4 D1"] and job.report().questions == []

  job.catalog = company_without("P4")
  expect shown_rows(job.report()) == ["? ? ?"]
  expect shown_questions(job.report()) == [
    `PERSON "Sam" was P4 before, with Team "Payroll" and DEPT "Finance". Is P3 meant now? P3 [0]`,
  ]

  job.answer("P3")
  job.layout = first_layout
  expect shown_rows(job.report()) == ["P3 T3 D1"] and job.report().questions == []
}

test "an answer outlasts a new order and spelling of a context list" {
  var job = Import.new(["Sam,Payroll,Finance,s@x,1", "Sam,Payroll,Finance,1,s@x"])
  job.header.extend(["Email", "Phone"])
  job.layout.columns[0].context = ["Email", "Phone"]
  match each(0..3) {
    0 => job.answer("P4")
    1 => job.answers.push(old_answer(`[["Email","s@x"],["Phone","1"]]`))
    else => job.answers.push(old_answer(`[["Phone","1"],["Email","s@x"],["PHONE","1"]]`))
  }

  job.layout.columns[0].context = ["phone", "Email"]
  if each(false, true) { job.layout.columns[1].context = [" EMAIL"] }
  expect shown_rows(job.report()) == ["P4 T3 D1", "? T3 D1"]

  job.catalog = company_without("P4")
  expect shown_questions(job.report()) == [
    `Person "Sam" was P4 before, with Team "Payroll" and Dept "Finance" and phone "1" and `
      + `Email "s@x". Is P3 meant now? P3 [0]`,
  ]
}

test "of the answers that were given under different orders, the last counts" {
  var job = Import.new(["Sam,Payroll,Finance"])
  job.list_team_first()
  job.answer("P3")
  job.answers.push(old_answer("[]"))
  expect shown_rows(job.report()) == ["T3 P4 D1"]

  job.answers.reverse()
  expect shown_rows(job.report()) == ["T3 P3 D1"]
}
