fn cities() -> Catalog {
  var catalog = Catalog.new()
  catalog.add_collection("city")
  catalog.add_record("city", "il", "Springfield")
  catalog.add_record("city", "ma", "SPRINGFIELD ")
  catalog.add_record("city", "ny", "New York")
  catalog
}

fn Catalog.keys_named(self, collection: Str, folded: Str) -> List<Text> {
  @named(collection, folded).map(id => @record(id).key)
}

test "a name finds every record that has it" {
  expect cities().keys_named("city", "springfield") == ["il", "ma"]
  expect cities().keys_named("city", "new york") == ["ny"]
  expect cities().keys_named("city", "ny") == []
}

test "an alias counts as a name, and never finds a record twice" {
  var catalog = cities()
  catalog.add_alias("city", "ny", "Springfield")
  catalog.add_alias("city", "il", "springfield")
  expect catalog.keys_named("city", "springfield") == ["il", "ma", "ny"]
}

test "each collection has its own keys and names" {
  var catalog = cities()
  catalog.add_collection("state")
  catalog.add_record("state", "il", "Illinois")
  expect catalog.keys_named("state", "illinois") == ["il"]
  expect catalog.keys_named("city", "illinois") == []
}

test "a refused record or alias changes nothing" {
  var catalog = cities()
  expect catalog.add_collection("city") fails :duplicate_collection("city")
  expect catalog.add_record("city", "il", "Chicago") fails :duplicate_key("city", "il")
  expect catalog.add_record("town", "x", "Salem") fails :unknown_collection("town")
  expect catalog.add_alias("town", "il", "Spfld") fails :unknown_collection("town")
  expect catalog.add_alias("city", "IL", "Spfld") fails :unknown_key("city", "IL")
  expect catalog == cities()
}

test "a relation holds one way, and just between the records that were related" {
  var catalog = cities()
  catalog.add_relation("bigger than", from: "city", to: "city")
  catalog.relate("bigger than", "ny", "il")
  pairs = (try catalog.relation("bigger than")).pairs
  [il, ma, ny] = ["il", "ma", "ny"].map(key => catalog.id_of("city", key)) else panic("3 keys")
  expect pairs.has(ny, il) and not pairs.has(il, ny) and not pairs.has(ny, ma)
}

test "a refused relation or pair changes nothing" {
  var catalog = cities()
  catalog.add_collection("state")
  catalog.add_record("state", "IL", "Illinois")
  catalog.add_relation("is in", from: "city", to: "state")
  before = catalog

  expect catalog.add_relation("is in", "state", "city") fails :duplicate_relation("is in")
  expect catalog.add_relation("near", "town", "city") fails :unknown_collection("town")
  expect catalog.add_relation("near", "city", "town") fails :unknown_collection("town")
  expect catalog.relate("near", "il", "ma") fails :unknown_relation("near")
  expect catalog.relate("is in", "IL", "il") fails :unknown_key("city", "IL")
  expect catalog.relate("is in", "il", "ma") fails :unknown_key("state", "ma")
  expect catalog == before
}
