// A small company that the tests share.
import byname { Catalog }

// Each person is a key, a name and the keys of their teams, with spaces between.
pub const staff: List<(Text, Text, Text)> = [
  ("P1", "John Roy", "T3"),
  ("P2", "Joan Roy", "T2"),
  ("P3", "Sam", "T3"),
  ("P4", "Sam", "T3"),
  ("P5", "Ann", "T1"),
]

// Here the Sams are harder to tell apart, since two are in the same two teams, and a third is in
// the other team called "Accounts".
pub const staff_with_three_sams: List<(Text, Text, Text)> = [
  ("P1", "John Roy", "T3"),
  ("P3", "Sam", "T1 T3"),
  ("P4", "Sam", "T1 T3"),
  ("P5", "Ann", "T1"),
  ("P6", "Sam", "T2"),
]

pub fn company(people: [(Text, Text, Text)]) -> Catalog {
  var catalog = Catalog.new()
  for name in ["person", "team", "dept", "city", "state"] { catalog.add_collection(name) }
  catalog.add_relation("works in", from: "person", to: "team")
  catalog.add_relation("belongs to", from: "team", to: "dept")
  catalog.add_relation("is in", from: "city", to: "state")

  catalog.add_record("dept", "D1", "Finance")
  catalog.add_record("dept", "D2", "Sales")
  catalog.add_alias("dept", "D1", "Fin")

  teams = [("T1", "Accounts", "D1"), ("T2", "Accounts", "D2"), ("T3", "Payroll", "D1")]
  for (key, name, dept) in teams {
    catalog.add_record("team", key, name)
    catalog.add_alias("team", key, "Staff")
    catalog.relate("belongs to", key, dept)
  }

  catalog.add_alias("team", "T1", "Ledger")
  catalog.add_alias("team", "T3", "Wages")

  for (key, name, own_teams) in people {
    catalog.add_record("person", key, name)
    for team in own_teams.words() { catalog.relate("works in", key, team) }
  }

  catalog.add_record("state", "S1", "Illinois")
  catalog.add_record("state", "S2", "Ohio")
  catalog.add_alias("state", "S1", "IL")

  cities = [("C1", "Springfield", "S1"), ("C2", "Springfield", "S2"), ("C3", "Chicago", "S1")]
  for (key, name, state) in cities {
    catalog.add_record("city", key, name)
    catalog.relate("is in", key, state)
  }

  catalog
}

pub fn company_without(key: Str) -> Catalog { company(staff.filter(person => person.0 != key)) }
