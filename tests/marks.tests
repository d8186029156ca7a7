// Pasted text brings along characters that nobody can see.
import byname { Answer }
import json
import ./company { company_without }
import ./imports { Import, shown_questions, shown_rows }

test "direction marks around a name are ignored" {
  job = Import.new(["\u{202a}Ann\u{202c},Accounts\u{200e},"])
  expect shown_rows(job.report()) == ["P5 T1 -"] and job.report().questions == []
}

test "a cell that has just a direction mark is blank" {
  job = Import.new(["Ann,\u{200f},"])
  expect shown_rows(job.report()) == ["P5 - -"] and job.report().questions == []
}

test "a joiner or a non-joiner is part of a name's spelling" {
  name = each("A\u{200c}nn", "A\u{200d}nn")
  report = Import.new(["{name},Accounts,"]).report()
  expect shown_rows(report) == ["? ? -"]
  expect shown_questions(report) == ["No person is called \"{name}\". Which is meant? [0]"]
}

test "direction marks don't hide a name from its answer" {
  var job = Import.new(["\u{202a}Sam\u{202c},Payroll\u{200e},"])
  job.catalog = company_without("P4")
  expect shown_rows(job.report()) == ["P3 T3 -"]

  job.answers.push(Import.new(["Sam,Payroll,"]).answer_for("P4"))
  expect shown_rows(job.report()) == ["? ? -"]
}

test "an answer that was saved with a mark in its name or context still counts" {
  (name, email) = each(("sam\u{200e}", "a"), ("sam", "\u{202a} a\u{202c}"), ("sam", "\u{200f}"))
  saved = `[{"topic":{"asked":"Person","facts":[`
    + `{"heading":"Person","collection":"person","open_name":"NAME","keys":["P3","P4"]},`
    + `{"heading":"Team","collection":"team","keys":["T3"]}],`
    + `"plain":[["Email","EMAIL"]]},"key":"P4"}]`

  var job = Import.new(["{name},Payroll,,{email}"])
  job.add_email()
  job.answers = json.decode<List<Answer>>(saved.replace("NAME", name).replace("EMAIL", email))
  expect shown_rows(job.report()) == ["P4 T3 -"]

  job.catalog = company_without("P4")
  expect shown_rows(job.report()) == ["? ? -"]
}
