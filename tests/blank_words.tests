// Where a layout's blank words are read as blanks, and where they still count as their text.
import byname { Catalog, Column, Layout, Link }
import ./company { company, staff }
import ./imports { Import, offered, shown_corrected, shown_questions, shown_rows, split_rows }

const words: List<Text> = ["n/a", "none", "-"]

fn with_words(lines: [Str]) -> Import {
  var job = Import.new(lines)
  job.layout.blank_words = words
  job
}

test "a blank word is a blank in every column, and isn't listed" {
  var job = with_words(["Ann,N/A,Finance", "John Roy,  none ,-", "n/a,n/a,n/a"])
  if each(false, true) { job.layout.blank_words = ["N/A", "n/a", " None", "-", ""] }
  report = job.report()
  expect shown_rows(report) == ["P5 - D1", "P1 - -", "- - -"]
  expect report.questions == [] and report.corrected == []
}

test "a layout has no blank words unless it's given some" {
  report = Import.new(["Ann,N/A,Finance", "John Roy,  none ,-", "n/a,n/a,n/a"]).report()
  expect report.questions.size == 5
  expect report.questions.all(question => question.issue is :unknown(_, _))
}

test "a blank word is a blank for grouping questions, and for an answer that was saved before" {
  var job = with_words(["Sam,n/a,Finance", "Sam,,Fin", "Sam,none,Finance"])
  expect shown_questions(job.report())
    == [`Which Person "Sam" is meant, with Dept "Finance"? P3|P4 [0, 1, 2]`]

  job.answers.push(Import.new(["Sam,,Finance"]).answer_for("P4"))
  expect shown_rows(job.report()) == ["P4 - D1", "P4 - D1", "P4 - D1"]
}

test "a link to a blank word asks nothing" {
  expect shown_questions(with_words(["-,Accounts,none"]).report())
    == [`Which Team "Accounts" is meant? T1|T2 [0]`]
}

test "saved corrections outlast new words, but aren't used where a row can now be right" {
  var job = Import.new(["Ann,n/a,Finance", "Anne,n/a,Finance"])
  questions = job.report().questions
  job.save(job.corrector().correct(questions[0], each("", "Accounts"), rows: [0]))
  job.save(job.corrector().correct(questions[1], "Ann"))

  job.layout.blank_words = words
  expect shown_rows(job.report()) == ["P5 - D1", "P5 - D1"]
  expect shown_corrected(job.report()) == ["1 Person: Anne > Ann"]
}

test "a blank word's saved correction is used and listed while its row is wrong as typed" {
  var job = Import.new(["Anne,n/a,Finance"])
  job.correct("Ann")
  job.correct("")

  job.layout.blank_words = words
  expect shown_rows(job.report()) == ["P5 - D1"]
  expect shown_corrected(job.report()) == ["0 Person: Anne > Ann", "0 Team: n/a > "]
}

test "a blank word that a record has is a name, for corrections too, until the record has gone" {
  var job = with_words(["Ann,None,Finance", ",Nome,", ",Unassigned,"])
  job.catalog.add_record("team", "T4", "None")
  job.catalog.add_alias("team", "T4", "Unassigned")
  job.correct("Accounts", heading: "Team")
  job.correct("None")
  expect shown_rows(job.report()) == ["P5 T1 D1", "- T4 -", "- T4 -"]
  expect shown_corrected(job.report()) == ["0 Team: None > Accounts", "1 Team: Nome > None"]

  job.catalog = company(staff)
  expect shown_rows(job.report()) == ["P5 - D1", "- - -", "- ? -"]
  expect shown_corrected(job.report()) == ["1 Team: Nome > None"]
}

test "a context cell counts as its text" {
  var job = with_words(["Sam,Payroll,Finance,n/a", "Sam,Payroll,Finance,"])
  job.add_email()
  asking = `Which Person "Sam" is meant, with Team "Payroll" and Dept "Finance"`
  expect shown_questions(job.report())
    == ["{asking} and Email \"n/a\"? P3|P4 [0]", "{asking}? P3|P4 [1]"]
}

test "a context cell in a column of names is a blank there, and counts as its text too" {
  var job = with_words(["Sam,n/a,", "Sam,,"])
  job.layout.columns[0].context = ["Team"]
  expect shown_rows(job.report()) == ["? - -", "? - -"]
  expect shown_questions(job.report()) == [
    `Which Person "Sam" is meant, with Team "n/a"? P3|P4 [0]`,
    `Which Person "Sam" is meant? P3|P4 [1]`,
  ]
}

test "a blank word is a blank in a cell that only decides a context name" {
  var job = Import.new([",Accounts,,Sam"])
  job.add_column("Payee", "person", context: ["Team"])
  job.layout.columns.reverse()
  answer = job.answer_for("P4")

  job.layout.blank_words = words
  job.rows = split_rows([",Accounts,n/a,Sam", ",Accounts,,Sam", "-,Accounts,none,Sam"])
  expect shown_questions(job.report())[0]
    == `Which Payee "Sam" is meant, with Team "Accounts"? P3|P4 [0, 1, 2]`

  job.answers.push(answer)
  expect shown_rows(job.report()) == ["P4 - ? -", "P4 - ? -", "P4 - ? -"]

  // It counts as its text once Payee or Team gives it as context.
  job.layout.columns[each(0, 2)].context.push("Dept")
  expect shown_rows(job.report()) == ["? - ? -", "P4 - ? -", "? - ? -"]
}

test "a blank word counts in a cell that decides a context name, if it's a name there" {
  var job = with_words([",Accounts,,Sam", ",Accounts,none,Sam", "none,Accounts,,Sam"])
  job.add_column("Payee", "person", context: ["Team"])
  job.layout.columns.reverse()
  job.catalog.add_alias("dept", "D2", "None")
  job.answer("P4")
  expect shown_rows(job.report()) == ["P4 - ? -", "? D2 T2 -", "P4 - ? -"]
}

test "an answer that went by a deciding cell lapses when its text becomes a blank word" {
  var job = Import.new([",Accounts,n/a,Sam"])
  job.add_column("Payee", "person", context: ["Team"])
  job.layout.columns.reverse()
  for_empty = Import { ..job, rows: split_rows([",Accounts,,Sam"]) }.answer_for("P4")
  job.answer("P3")
  expect shown_rows(job.report()) == ["P3 ? ? -"]

  job.layout.blank_words = words
  expect shown_rows(job.report()) == ["? - ? -"]

  job.answers.insert(0, for_empty)
  expect shown_rows(job.report()) == ["P4 - ? -"]
}

test "an answer that went by a context cell outlasts its text becoming a blank word" {
  var job = Import.new([",None,Finance,Sam"])
  job.add_column("Payee", "person", context: ["Team"])
  job.layout.columns.reverse()
  (count, cell) = each((0, "-"), (1, "N0"), (2, "?"))
  for team in 0..count {
    job.catalog.add_record("team", "N{team}", "None")
    job.catalog.relate("belongs to", "N{team}", "D1")
  }

  job.answer("P4")

  job.layout.blank_words = words
  job.rows.push(["", "", "Finance", "Sam"])
  expect shown_rows(job.report()) == ["P4 D1 {cell} -", "? D1 - -"]
}

test "a cell that only contains a blank word, or is near to one, is an unknown name" {
  team = each("n/a yet", "n/a.", "--", "non")
  job = with_words(["Ann,{team},Finance"])
  expect shown_questions(job.report()) == ["No team is called \"{team}\". Which is meant? [0]"]
  expect offered(job) == [""]
}

test "a link across a blank word can make a conflict, which has its suggestions" {
  var job = with_words(["Ann,n/a,Sales"])
  across = Link { from: "Person", relation: "works in", then: ["belongs to"], to: "Dept" }
  job.layout.links.push(across)
  if each(false, true) { job.catalog.add_record("dept", "D3", "N/A") }
  expect shown_rows(job.report()) == ["? - ?"]
  expect shown_questions(job.report())
    == [`Person "Ann" and Dept "Sales" don't go together. Which is wrong? [0]`]
  expect offered(job) == ["Person: Joan Roy [0], Dept: Finance [0]"]
}

test "a blank word is a blank for suggestions, but not for what a correction says or reaches" {
  var job = with_words(["Jon Roy,n/a,Finance"])
  if each(false, true) { job.catalog.add_record("dept", "D3", "N/A") }
  expect offered(job) == ["Joan Roy [0], John Roy [0]"]
  expect job.correct("n/a") fails :not_a_name("person", "n/a")

  job.accept(rank: 1)
  job.rows.extend(split_rows(["Jon Roy,none,Finance", "Jon Roy,,Finance"]))
  expect shown_rows(job.report()) == ["P1 - D1", "? - ?", "? - ?"]
  expect shown_corrected(job.report()) == ["0 Person: Jon Roy > John Roy"]
  expect shown_questions(job.report()) == [`No person is called "Jon Roy". Which is meant? [1, 2]`]
}

test "a record's name is suggested whether or not it's a blank word" {
  var job = Import.new([",Nome,", "Zoe,Payroll,"])
  job.catalog.add_record("team", "T4", "None")
  job.catalog.add_record("person", "P6", "Zoe")
  job.catalog.relate("works in", "P6", "T4")
  if each(false, true) { job.layout.blank_words = words }
  expect offered(job) == ["None [0]", "Team: None [1]"]
}

// Namibia's alias is also a blank word.
fn with_countries(lines: [Str]) -> Import {
  var catalog = Catalog.new()
  for name in ["city", "country"] { catalog.add_collection(name) }
  catalog.add_relation("is in", from: "city", to: "country")
  for (key, name, alias) in [("NAM", "Namibia", "NA"), ("DEU", "Germany", "DE")] {
    catalog.add_record("country", key, name)
    catalog.add_alias("country", key, alias)
  }

  cities = [("C1", "Mariental", "NAM"), ("C2", "Mariental", "DEU"), ("C3", "Berlin", "DEU")]
  for (key, name, country) in cities {
    catalog.add_record("city", key, name)
    catalog.relate("is in", key, country)
  }

  layout = Layout {
    columns: [
      Column { heading: "City", collection: "city" },
      Column { heading: "Country", collection: "country" },
    ],
    links: [Link { from: "City", relation: "is in", to: "Country" }],
    blank_words: ["n/a", "NA"],
  }

  Import { catalog, layout, header: ["City", "Country"], rows: split_rows(lines) }
}

test "a blank word is a name in just the columns whose collection has it" {
  report = with_countries([",NA", "Mariental,na", "Berlin,NA", "NA,DE", "Berlin,n/a"]).report()
  expect shown_rows(report) == ["- NAM", "C1 NAM", "? ?", "- DEU", "C3 -"]
  expect shown_questions(report)
    == [`City "Berlin" and Country "NA" don't go together. Which is wrong? [2]`]
}

test "an answer for an empty cell doesn't reach a name that's a blank word" {
  var job = with_countries(["Mariental,NA", "Mariental,n/a"])
  job.answers.push(with_countries(["Mariental,"]).answer_for("C2"))
  expect shown_rows(job.report()) == ["C1 NAM", "C2 -"]
}

test "a name that's a blank word is suggested, and gives its record" {
  var job = with_countries(["Mariental,NAA"])
  expect offered(job) == ["NA [0]"]

  job.accept()
  expect shown_rows(job.report()) == ["C1 NAM"]
  expect shown_corrected(job.report()) == ["0 Country: NAA > NA"]
}
