// A small company that the tests share.
import byname { Catalog }

// Each person is a key, a name and the keys of their teams, with spaces between.
pub const staff: List<(Text, Text, Text)> = [
  ("P1", "John Roy", "T3"),
  ("P2", "Joan Roy", "T2"),
  ("P3", "Sam", "T3"),
  ("P4", "Sam", "T3"),
  ("P5", "Ann", "T1"),
]

pub fn company(people: [(Text, Text, Text)]) -> Catalog {
  var catalog = Catalog.new()
  for name in ["person", "team", "dept"] { catalog.add_collection(name) }
  catalog.add_relation("works in", from: "person", to: "team")
  catalog.add_relation("belongs to", from: "team", to: "dept")

  catalog.add_record("dept", "D1", "Finance")
  catalog.add_record("dept", "D2", "Sales")
  catalog.add_alias("dept", "D1", "Fin")

  teams = [("T1", "Accounts", "D1"), ("T2", "Accounts", "D2"), ("T3", "Payroll", "D1")]
  for (key, name, dept) in teams {
    catalog.add_record("team", key, name)
    catalog.add_alias("team", key, "Staff")
    catalog.relate("belongs to", key, dept)
  }

  catalog.add_alias("team", "T1", "Ledger")
  catalog.add_alias("team", "T3", "Wages")

  for (key, name, own_teams) in people {
    catalog.add_record("person", key, name)
    for team in own_teams.words() { catalog.relate("works in", key, team) }
  }

  catalog
}

pub fn company_without(key: Str) -> Catalog { company(staff.filter(person => person.0 != key)) }
