// What's suggested for a question, and what taking a suggestion does.
import byname { Link }
import ./company { company }
import ./imports { Import, offered, shown_corrected, shown_questions, shown_rows }

test "each suggestion has the rows that it fits, and taking it corrects just those" {
  var job = Import.new(["Jon Roy,Payroll,Finance", "Jon Roy,Accounts,Sales", "JON ROY,Payroll,"])
  expect offered(job) == ["John Roy [0, 2], Joan Roy [1]"]

  job.accept()
  expect shown_rows(job.report()) == ["P1 T3 D1", "? ? ?", "P1 T3 -"]
  expect shown_corrected(job.report())
    == ["0 Person: Jon Roy > John Roy", "2 Person: JON ROY > John Roy"]
  expect offered(job) == ["Joan Roy [1]"]
}

test "namesakes make one suggestion, which doesn't choose among them" {
  var job = Import.new(["Sma,Payroll,Fin", "Sam,Payroll,Finance"])
  expect offered(job) == ["Sam [0]", ""]

  job.rows.truncate(1)
  job.accept()
  expect shown_questions(job.report())
    == [`Which Person "Sam" is meant, with Team "Payroll" and Dept "Fin"? P3|P4 [0]`]
}

test "two unknown names in a row are both corrected from one report" {
  var job = Import.new(["Anne,Acounts,Finance"])
  expect offered(job) == ["Ann [0]", "Accounts [0]"]

  job.accept()
  expect shown_rows(job.report()) == ["P5 T1 D1"]
}

fn offered_for(line: Str) -> Text { offered(Import.new([line]))[0] }

test offered_for {
  ",Payrl,"               => "Payroll [0]"
  ",,Fni"                 => "Fin [0]"
  ",,Sls"                 => ""
  ",Payroll,Sale"         => ""
  ",,Sale"                => "Sales [0]"
  ",,Slse"                => ""
  ",,Slase"               => "Sales [0]"
  // Characters are counted in the form that's compared, and not as they're typed or as bytes.
  ",, S\u{200b}LS "       => ""
  ",,Sa\u{308}ls"         => ""
  ",,Sa\u{308}le\u{308}s" => "Sales [0]"
}

test "a name that's near to none has no suggestions" {
  expect offered(Import.new(["Ann,n/a,Finance", "John Roy,N/A,"])) == [""]
}

test "the best five come by their rows, then their edits, and then their code points" {
  var job = Import.new(["Marta,Payroll,", "Marta,Accounts,"])
  people: List<Text> = ["Märta", "Marty", "marla", "Berta", "MARTHA", "Mirto", "Marlo"]
  job.catalog = company(people.map(name => (name, name, Text("T3"))) + [("P", "MIRTO", "T1")])
  expect offered(job) == ["Mirto [0, 1], marla [0], MARTHA [0], Marty [0], Märta [0]"]
}

test "a blank name or alias isn't suggested" {
  var job = Import.new(["X,,"])
  job.catalog.add_record("person", "P6", " ")
  job.catalog.add_alias("person", "P5", "")
  expect offered(job) == [""]
}

test "a name has to fit every cell of the row that holds the unknown one" {
  var job = Import.new(["Jon Roy,Payroll,,Jon Roy", ",,,Jon Roy"])
  job.add_column("Payee", "person")
  if each(false, true) { job.layout.columns.reverse() }
  expect offered(job) == ["John Roy [0, 1], Joan Roy [1]"]

  job.catalog.add_relation("pays", from: "person", to: "person")
  job.catalog.relate("pays", "P1", "P2")
  job.layout.links.push(Link { from: "Person", relation: "pays", to: "Payee" })
  expect offered(job) == ["Joan Roy [1], John Roy [1]"]
}

test "a conflict is offered the one record that would fit a blamed cell" {
  var job = Import.new(["Ann,Payroll,Finance"])
  expect offered(job) == ["Team: Accounts [0]"]

  job.accept()
  expect shown_rows(job.report()) == ["P5 T1 D1"]
}

test "a conflict's suggestions come by their rows, and then in the layout's order" {
  var job = Import.new([",Payroll,Sales"])
  expect offered(job) == ["Team: Accounts [0], Dept: Finance [0]"]

  job.layout.columns.reverse()
  expect offered(job) == ["Dept: Finance [0], Team: Accounts [0]"]

  // Sam isn't blamed, but has to fit too.
  expect offered(Import.new([",Payroll,Sales", "Sam,Payroll,Sales"]))
    == ["Dept: Finance [0, 1], Team: Accounts [0]"]
}

test "a conflict has at most five suggestions, and ties go by their code points" {
  var job = Import.new([])
  for name in ["é", "Z", "b", "C", "a", "d"] {
    job.catalog.add_record("dept", name, name)
    job.catalog.add_record("team", name, name)
    for team in [name, "T3"] { job.catalog.relate("belongs to", team, name) }
    job.catalog.relate("works in", "P5", name)
    job.rows.push(["Ann", "Payroll", name])
  }

  expect offered(job) == ["Team: a [4], Team: b [2], Team: C [3], Team: d [5], Team: Z [1]"]
}

test "namesakes that each fit a row make one suggestion, and two that fit one row make none" {
  var job = Import.new(["Ann,Payroll,Finance", "Ann,Payroll,Sales", "Ann,Payroll,"])
  job.catalog.relate("works in", "P5", "T2")
  expect offered(job) == ["Team: Accounts [0, 1]"]
}

test "a record whose own name is blank isn't suggested for a conflict" {
  var job = Import.new(["Ann,Payroll,"])
  job.catalog = company([("P5", "Ann", "T1"), ("P6", " ", "T3")])
  job.catalog.add_alias("person", "P6", "Temp")
  expect offered(job) == ["Team: Accounts [0]"]
}

test "suggestions go by the sheet as it's corrected" {
  var job = Import.new(["Jon Roy,Payroll,"])
  job.correct("Joan Roy")
  expect offered(job) == ["Team: Accounts [0]"]

  job.accept()
  expect shown_rows(job.report()) == ["P2 T2 -"]
}

test "another sheet's question is refused" {
  job = Import.new(["Ann,,"])
  var corrector = job.corrector()
  question = Import.new([each("Anne,,", "Ann,Payroll,")]).report().questions[0]
  expect corrector.suggestions(question) fails :not_in_question(0)
}
