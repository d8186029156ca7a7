import byname { Column, Layout, Link, RaggedRow }
import ./imports { expenses, shown_rows }

fn keys_for(line: Str) -> Text { shown_rows(expenses([line]).report())[0] }

test "a name that one record has resolves, however it's spaced or cased" {
  expect keys_for(" john  ROY ,,fin,chicago,1") == "P1 - D1 C3"
}

test "linked columns narrow one another, in both directions and along a chain" {
  expect keys_for(",Accounts,Sales,,1") == "- T2 D2 -"
  expect keys_for("Ann,Accounts,,,1") == "P5 T1 - -"
  expect keys_for("Sam,Accounts,Sales,,1") == "P6 T2 D2 -"
}

test "a name that two records still fit stays open, and the others resolve" {
  expect keys_for("Sam,Accounts,Finance,Springfield,1") == "? T1 D1 ?"
}

test "a contradiction or an unknown name holds back its linked cells, and no others" {
  expect keys_for("Ann,Accounts,Sales,Chicago,1") == "? ? ? C3"
  expect keys_for("Ann,Accounts,Fniance,Chicago,1") == "? ? ? C3"
  expect keys_for("Ann,,Fniance,Chicago,1") == "? - ? C3"
  expect keys_for("Ann,Accounts,Finance,Salem,1") == "P5 T1 D1 ?"
}

test "keys are only handed over for a whole row" {
  report = expenses([",Payroll,,Chicago,1", ",Payroll,,Springfield,2", ",,,,3"]).report()
  expect report.keys(0) == [none, "T3", none, "C3"]
  expect report.keys(1) is none
  expect report.keys(2) == [none, none, none, none]
}

test "two columns can name records of the same collection" {
  var job = expenses(["Ann,Sam", "Sam,Ann", "Sam,Sam"])
  job.catalog.add_relation("reports to", from: "person", to: "person")
  job.catalog.relate("reports to", "P4", "P5")
  job.catalog.relate("reports to", "P5", "P6")
  job.header = ["Boss", "Clerk"]
  job.layout = Layout {
    columns: [
      Column { heading: "Clerk", collection: "person" },
      Column { heading: "Boss", collection: "person" },
    ],
    links: [Link { from: "Clerk", relation: "reports to", to: "Boss" }],
  }

  expect shown_rows(job.report()) == ["P4 P5", "P5 P6", "? ?"]
}

test "a link can pass through a record that the row doesn't name" {
  var job = expenses(["Sam,,Sales,,1", "Ann,,Sales,,2"])

  // Without such a link, nothing is declared between the two ends of a blank cell.
  expect shown_rows(job.report()) == ["? - D2 -", "P5 - D2 -"]

  skip_team = Link { from: "Person", relation: "works in", then: ["belongs to"], to: "Dept" }
  job.layout.links.push(skip_team)
  expect shown_rows(job.report()) == ["P6 - D2 -", "? - ? -"]
}

test "a link can follow three relations" {
  var job = expenses(["Ann,,,Springfield,1", "Ann,,,Chicago,2", "Sam,,,Springfield,3"])
  job.catalog.add_relation("sits in", from: "dept", to: "city")
  job.catalog.relate("sits in", "D1", "C1")
  job.catalog.relate("sits in", "D2", "C2")
  far = Link { from: "Person", relation: "works in", then: ["belongs to", "sits in"], to: "City" }
  job.layout.links = [far]
  expect shown_rows(job.report()) == ["P5 - - C1", "? - - ?", "? - - ?"]
}

test "a row of the wrong width is refused" {
  too_wide = expenses([",,,,1", "Roy, John,,,,1"])
  expect too_wide.report() fails RaggedRow { row: 1, cells: 6, expected: 5 }
  expect expenses(["Ann"]).report() fails RaggedRow { row: 0, cells: 1, expected: 5 }
}

test "a sheet may have no rows" { expect expenses([]).report().rows == [] }
