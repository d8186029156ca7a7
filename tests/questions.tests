import byname { Link }
import ./imports { Import, expenses, shown_questions }

fn questions_for(lines: [Str]) -> List<Text> { shown_questions(expenses(lines).report()) }

test "a sheet that resolves has no questions" {
  expect questions_for(["Sam,Accounts,Sales,Chicago,1", ",,,,"]) == []
}

test "a question offers just the records that fit" {
  expect questions_for(["Sam,Accounts,Finance,,1"])
    == [`Which Person "Sam" is meant, with Team "Accounts" and Dept "Finance"? P3|P4 [0]`]
}

test "rows share a question whatever their spelling, aliases and unlinked columns" {
  lines = ["Sam,Accounts,Finance,Chicago,1", ",,,,2", "SAM,accounts,Fin,,3"]
  expect questions_for(lines)
    == [`Which Person "Sam" is meant, with Team "Accounts" and Dept "Finance"? P3|P4 [0, 2]`]
}

test "the same choices in another context are another question" {
  lines = ["Sam,Payroll,,,1", "Sam,Payroll,Finance,,2", "Sam,Accounts,Finance,,3"]
  expect questions_for(lines) == [
    `Which Person "Sam" is meant, with Team "Payroll"? P3|P4 [0]`,
    `Which Person "Sam" is meant, with Team "Payroll" and Dept "Finance"? P3|P4 [1]`,
    `Which Person "Sam" is meant, with Team "Accounts" and Dept "Finance"? P3|P4 [2]`,
  ]
}

test "of several linked names, the one that settles the others is asked about" {
  expect questions_for(["Sam,Accounts,,,1"])
    == [`Which Person "Sam" is meant, with Team "Accounts"? P3|P4|P6 [0]`]
}

test "the question that holds up the most rows comes first" {
  lines = [",Accounts,,,1", ",,,Springfield,2", "Ann,,,springfield,3"]
  expect questions_for(lines) == [
    `Which City "Springfield" is meant? C1|C2 [1, 2]`,
    `Which Team "Accounts" is meant? T1|T2 [0]`,
  ]
}

test "an unknown name is one question in any context, and an alias settles it" {
  var job = expenses([",Payroll,Fniance,,1", "Bo,Accounts,fniance,,2"])
  expect shown_questions(job.report()) == [
    `No dept is called "Fniance". Which is meant? [0, 1]`,
    `No person is called "Bo". Which is meant? [1]`,
  ]

  job.catalog.add_alias("dept", "D1", "Fniance")
  job.catalog.add_alias("person", "P5", "Bo")
  expect job.report().questions == []
}

test "an unknown name is one question across columns, spelled as in its first row" {
  var job = Import.new([",,,Chicago,Salem", ",,,SALEM,salem", ",,,salem,Chicago"])
  job.add_column("From", "city")
  job.add_column("To", "city")
  expect shown_questions(job.report()) == [`No city is called "Salem". Which is meant? [0, 1, 2]`]
}

test "a conflict names just the cells that are to blame" {
  lines = ["Sam,Payroll,Sales,,1", ",payroll,Sales,,2", "Ann,Accounts,Sales,,3"]
  expect questions_for(lines) == [
    `Team "Payroll" and Dept "Sales" don't go together. Which is wrong? [0, 1]`,
    `Person "Ann" and Team "Accounts" and Dept "Sales" don't go together. Which is wrong? [2]`,
  ]
}

test "a conflict blames the same cells wherever a `then` link is listed" {
  var job = Import.new([
    "John Roy,Payroll,Sales",
    "Sam,Payroll,Sales",
    "John Roy,,Sales",
    "Ann,Payroll,Sales",
  ])
  across = Link { from: "Person", relation: "works in", then: ["belongs to"], to: "Dept" }
  job.layout.links.insert(each(0..3), across)
  expect shown_questions(job.report()) == [
    `Team "Payroll" and Dept "Sales" don't go together. Which is wrong? [0, 1]`,
    `Person "John Roy" and Dept "Sales" don't go together. Which is wrong? [2]`,
    `Person "Ann" and Team "Payroll" don't go together. Which is wrong? [3]`,
  ]
}

test "a choice has its record's own name, whichever alias was typed" {
  :ambiguous(found) =
    expenses([",staff,Finance,,1"]).report().questions[0].issue else panic("two fit")
  expect found.choices.map(record => "{record.key} {record.name}") == ["T1 Accounts", "T3 Payroll"]
}
