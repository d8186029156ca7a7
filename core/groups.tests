import ./layout { Column }

fn collections() -> Catalog {
  var catalog = Catalog.new()
  for name in ["team", "department", "city"] { catalog.add_collection(name) }
  catalog.add_relation("belongs to", from: "team", to: "department")
  catalog
}

const columns: List<Column> = [
  Column { heading: "Team", collection: "team" },
  Column { heading: "City", collection: "city" },
  Column { heading: "Dept", collection: "department" },
]

const header: List<Text> = ["Amount", "DEPT ", "City", "team", "Amount"]

fn with_link(from: Str, relation: Str, to: Str) -> Layout {
  Layout { columns, links: [Link { from, relation, to }] }
}

test "linked columns form a group, wherever the sheet has them" {
  catalog = collections()
  groups = groups_of(with_link("Team", "belongs to", "Dept"), catalog, header)
  expect groups.map(group => group.columns.map(each => each.index)) == [[0, 2], [1]]
  expect groups.map(group => group.columns.map(each => each.place)) == [[3, 1], [2]]
  expect groups.map(group => group.ties.map(tie => (tie.from, tie.to))) == [[(0, 1)], []]
}

test "a link that doesn't suit its columns is refused" {
  catalog = collections()
  expect groups_of(with_link("Team", "is in", "Dept"), catalog, header) fails :unknown_relation(
    "is in"
  )
  expect groups_of(
    with_link("Team", "belongs to", "Amount"),
    catalog,
    header,
  ) fails :unknown_column("Amount")
  expect groups_of(
    with_link("Team", "belongs to", "team"),
    catalog,
    header,
  ) fails :linked_to_itself("Team")
  expect groups_of(with_link("Dept", "belongs to", "Team"), catalog, header) fails :wrong_relation(
    "belongs to",
    "team",
    "department",
  )
  expect groups_of(with_link("Team", "belongs to", "City"), catalog, header) fails :wrong_relation(
    "belongs to",
    "department",
    "city",
  )
}

test "each column needs a collection, and exactly one place in the sheet" {
  catalog = collections()
  layout = Layout { columns, links: [] }
  twice = Layout { columns: columns + columns, links: [] }
  empty = Catalog.new()
  expect groups_of(twice, catalog, header) fails :duplicate_column("Team")
  expect groups_of(layout, empty, header) fails :unknown_collection("team")
  expect groups_of(layout, catalog, header[..3]) fails :missing_heading("Team")
  expect groups_of(layout, catalog, header + ["city"]) fails :duplicate_heading("City")
}

test "each step of a link has to start where the last one ended" {
  var catalog = collections()
  catalog.add_relation("sits in", from: "department", to: "city")
  expect groups_of(team_to_city(["sits in"]), catalog, header).size == 2
  expect groups_of(team_to_city(["near"]), catalog, header) fails :unknown_relation("near")
  expect groups_of(team_to_city(["belongs to"]), catalog, header) fails :wrong_relation(
    "belongs to",
    "team",
    "department",
  )
}

fn team_to_city(then: [Text]) -> Layout {
  Layout { columns, links: [Link { from: "Team", relation: "belongs to", then, to: "City" }] }
}
