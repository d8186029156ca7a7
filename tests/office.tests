// A small company that the other tests share.
import byname { Answer, Catalog, Column, Layout, Link, Report }
import ./imports { split_rows }

pub fn office() -> Catalog {
  var catalog = Catalog.new()
  for name in ["person", "team", "department", "city"] { catalog.add_collection(name) }
  catalog.add_relation("works in", from: "person", to: "team")
  catalog.add_relation("belongs to", from: "team", to: "department")

  for (key, name) in [("fin", "Finance"), ("sales", "Sales"), ("ops", "Operations")] {
    catalog.add_record("department", key, name)
  }

  catalog.add_alias("department", "fin", "Fin.")

  teams = [
    ("fin-acc", "Accounts", "fin"),
    ("fin-pay", "Payroll", "fin"),
    ("sales-acc", "Accounts", "sales"),
    ("ops-desk", "Helpdesk", "ops"),
  ]

  for (key, name, department) in teams {
    catalog.add_record("team", key, name)
    catalog.add_alias("team", key, "Staff")
    catalog.relate("belongs to", key, department)
  }

  people = [
    ("ann", "Ann Lee", "fin-acc"),
    ("sam1", "Sam Roy", "fin-acc"),
    ("sam2", "Sam Roy", "fin-acc"),
    ("sam3", "Sam Roy", "sales-acc"),
  ]

  for (key, name, team) in people {
    catalog.add_record("person", key, name)
    catalog.relate("works in", key, team)
  }

  // The first two Sams are in Payroll too.
  for key in ["sam1", "sam2"] { catalog.relate("works in", key, "fin-pay") }

  for (key, name) in [("il", "Springfield"), ("ma", "Springfield"), ("bos", "Boston")] {
    catalog.add_record("city", key, name)
  }

  catalog
}

// City isn't linked to the others.
pub const staff_layout = Layout {
  columns: [
    Column { heading: "Person", collection: "person" },
    Column { heading: "Team", collection: "team" },
    Column { heading: "Dept", collection: "department" },
    Column { heading: "City", collection: "city" },
  ],
  links: [
    Link { from: "Person", relation: "works in", to: "Team" },
    Link { from: "Team", relation: "belongs to", to: "Dept" },
  ],
}

pub const staff_header: List<Text> = ["Person", "Team", "Dept", "City", "Amount"]

pub fn resolve_staff(lines: [Str], answers: [Answer] = []) -> Report {
  byname.resolve(office(), staff_layout, staff_header, split_rows(lines), answers)
}
