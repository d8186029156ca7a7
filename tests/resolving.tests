import byname { Column, Layout, Link, RaggedRow }
import ./imports { shown_rows, split_rows }
import ./office { office, resolve_staff, staff_layout }

fn keys_for(line: Str) -> Text { shown_rows(resolve_staff([line]))[0] }

test "a name that one record has resolves, however it's spaced or cased" {
  expect keys_for(" ann  LEE ,,fin.,boston,1") == "ann - fin bos"
}

test "linked columns narrow one another, in both directions and along a chain" {
  expect keys_for(",Accounts,Sales,,1") == "- sales-acc sales -"
  expect keys_for("Ann Lee,Accounts,,,1") == "ann fin-acc - -"
  expect keys_for("Sam Roy,Accounts,Sales,,1") == "sam3 sales-acc sales -"
}

test "a name that two records still fit stays open, and the others resolve" {
  expect keys_for("Sam Roy,Accounts,Finance,Springfield,1") == "? fin-acc fin ?"
}

test "a contradiction or an unknown name holds back its linked cells, and no others" {
  expect keys_for("Ann Lee,Accounts,Sales,Boston,1") == "? ? ? bos"
  expect keys_for("Ann Lee,Accounts,Fniance,Boston,1") == "? ? ? bos"
  expect keys_for("Ann Lee,,Fniance,Boston,1") == "? - ? bos"
  expect keys_for("Ann Lee,Accounts,Finance,Salem,1") == "ann fin-acc fin ?"
}

test "keys are only handed over for a whole row" {
  report = resolve_staff([",Payroll,,Boston,1", ",Payroll,,Springfield,2", ",,,,3"])
  expect report.keys(0) == [none, "fin-pay", none, "bos"]
  expect report.keys(1) is none
  expect report.keys(2) == [none, none, none, none]
}

test "two columns can name records of the same collection" {
  var catalog = office()
  catalog.add_relation("reports to", from: "person", to: "person")
  catalog.relate("reports to", "sam2", "ann")
  catalog.relate("reports to", "ann", "sam3")
  layout = Layout {
    columns: [
      Column { heading: "Clerk", collection: "person" },
      Column { heading: "Boss", collection: "person" },
    ],
    links: [Link { from: "Clerk", relation: "reports to", to: "Boss" }],
  }

  rows = split_rows(["Ann Lee,Sam Roy", "Sam Roy,Ann Lee", "Sam Roy,Sam Roy"])
  report = byname.resolve(catalog, layout, ["Boss", "Clerk"], rows)
  expect shown_rows(report) == ["sam2 ann", "ann sam3", "? ?"]
}

test "a link can pass through a record that the row doesn't name" {
  skip_team = Link { from: "Person", relation: "works in", then: ["belongs to"], to: "Dept" }
  layout = Layout { ..staff_layout, links: staff_layout.links + [skip_team] }
  lines = ["Sam Roy,,Sales,,1", "Ann Lee,,Sales,,2"]
  report = byname.resolve(office(), layout, office.staff_header, split_rows(lines))
  expect shown_rows(report) == ["sam3 - sales -", "? - ? -"]

  // Without that link, nothing is declared between the two ends of a blank cell.
  expect shown_rows(resolve_staff(lines)) == ["? - sales -", "ann - sales -"]
}

test "a link can follow three relations" {
  var catalog = office()
  catalog.add_relation("sits in", from: "department", to: "city")
  catalog.relate("sits in", "fin", "il")
  catalog.relate("sits in", "sales", "ma")
  far = Link { from: "Person", relation: "works in", then: ["belongs to", "sits in"], to: "City" }
  layout = Layout { ..staff_layout, links: [far] }
  rows = split_rows(["Ann Lee,,,Springfield,1", "Ann Lee,,,Boston,2", "Sam Roy,,,Springfield,3"])
  expect shown_rows(byname.resolve(catalog, layout, office.staff_header, rows))
    == ["ann - - il", "? - - ?", "? - - ?"]
}

test "a row of the wrong width is refused" {
  expect resolve_staff([",,,,1", "Lee, Ann,,,,1"]) fails RaggedRow { row: 1, cells: 6, expected: 5 }
  expect resolve_staff(["Ann Lee"]) fails RaggedRow { row: 0, cells: 1, expected: 5 }
}

test "a sheet may have no rows" { expect resolve_staff([]).rows == [] }
