import byname { Column, Layout, Link }
import ./imports { Import, shown_questions, split_rows }
import ./office { office, resolve_staff, staff_header, staff_layout }

fn questions_for(lines: [Str]) -> List<Text> { shown_questions(resolve_staff(lines)) }

test "a sheet that resolves has no questions" {
  expect questions_for(["Sam Roy,Accounts,Sales,Boston,1", ",,,,"]) == []
}

test "a question offers just the records that fit" {
  expect questions_for(["Sam Roy,Accounts,Finance,,1"])
    == [`Which Person "Sam Roy" is meant, with Team "Accounts" and Dept "Finance"? sam1|sam2 [0]`]
}

test "rows share a question whatever their spelling, aliases and unlinked columns" {
  lines = ["Sam Roy,Accounts,Finance,Boston,1", ",,,,2", "SAM ROY,accounts,Fin.,,3"]
  expect questions_for(lines) == [
    `Which Person "Sam Roy" is meant, with Team "Accounts" and Dept "Finance"? sam1|sam2 [0, 2]`,
  ]
}

test "the same choices in another context are another question" {
  lines = ["Sam Roy,Payroll,,,1", "Sam Roy,Payroll,Finance,,2", "Sam Roy,Accounts,Finance,,3"]
  expect questions_for(lines) == [
    `Which Person "Sam Roy" is meant, with Team "Payroll"? sam1|sam2 [0]`,
    `Which Person "Sam Roy" is meant, with Team "Payroll" and Dept "Finance"? sam1|sam2 [1]`,
    `Which Person "Sam Roy" is meant, with Team "Accounts" and Dept "Finance"? sam1|sam2 [2]`,
  ]
}

test "of several linked names, the one that settles the others is asked about" {
  expect questions_for(["Sam Roy,Accounts,,,1"])
    == [`Which Person "Sam Roy" is meant, with Team "Accounts"? sam1|sam2|sam3 [0]`]
}

test "the question that holds up the most rows comes first" {
  lines = [",Accounts,,,1", ",,,Springfield,2", "Ann Lee,,,springfield,3"]
  expect questions_for(lines) == [
    `Which City "Springfield" is meant? il|ma [1, 2]`,
    `Which Team "Accounts" is meant? fin-acc|sales-acc [0]`,
  ]
}

test "an unknown name is one question in any context, and an alias settles it" {
  lines = [",Payroll,Fniance,,1", "Bo,Accounts,fniance,,2"]
  expect questions_for(lines) == [
    `No department is called "Fniance". Which is meant? [0, 1]`,
    `No person is called "Bo". Which is meant? [1]`,
  ]

  var catalog = office()
  catalog.add_alias("department", "fin", "Fniance")
  catalog.add_alias("person", "ann", "Bo")
  expect byname.resolve(catalog, staff_layout, staff_header, split_rows(lines)).questions == []
}

test "an unknown name is one question across columns, spelled as in its first row" {
  layout = Layout {
    columns: [
      Column { heading: "From", collection: "city" },
      Column { heading: "To", collection: "city" },
    ],
    links: [],
  }

  rows = split_rows(["Boston,Salem", "SALEM,salem", "salem,Boston"])
  expect shown_questions(byname.resolve(office(), layout, ["From", "To"], rows))
    == [`No city is called "Salem". Which is meant? [0, 1, 2]`]
}

test "a conflict names just the cells that are to blame" {
  lines = ["Sam Roy,Payroll,Sales,,1", ",payroll,Sales,,2", "Ann Lee,Accounts,Sales,,3"]
  expect questions_for(lines) == [
    `Team "Payroll" and Dept "Sales" don't go together. Which is wrong? [0, 1]`,
    `Person "Ann Lee" and Team "Accounts" and Dept "Sales" don't go together. Which is wrong? [2]`,
  ]
}

test "a conflict blames the same cells wherever a `then` link is listed" {
  var job = Import.new([
    "John Roy,Payroll,Sales",
    "Sam,Payroll,Sales",
    "John Roy,,Sales",
    "Ann,Payroll,Sales",
  ])
  across = Link { from: "Person", relation: "works in", then: ["belongs to"], to: "Dept" }
  job.layout.links.insert(each(0..3), across)
  expect shown_questions(job.report()) == [
    `Team "Payroll" and Dept "Sales" don't go together. Which is wrong? [0, 1]`,
    `Person "John Roy" and Dept "Sales" don't go together. Which is wrong? [2]`,
    `Person "Ann" and Team "Payroll" don't go together. Which is wrong? [3]`,
  ]
}

test "a choice has its record's own name, whichever alias was typed" {
  :ambiguous(found) = resolve_staff([",staff,Finance,,1"]).questions[0].issue else panic("two fit")
  expect found.choices.map(record => "{record.key} {record.name}")
    == ["fin-acc Accounts", "fin-pay Payroll"]
}
