fn cities() -> Catalog {
  var catalog = Catalog.new()
  catalog.add_collection("city")
  catalog.add_record("city", "il", "Springfield")
  catalog.add_record("city", "ma", "SPRINGFIELD ")
  catalog.add_record("city", "ny", "New York")
  catalog
}

fn Catalog.keys_named(self, collection: Str, folded: Str) -> List<Text> {
  ids = @named(collection, folded) else return []
  ids.map(id => @record(id).key)
}

test "a name finds every record that has it" {
  expect cities().keys_named("city", "springfield") == ["il", "ma"]
  expect cities().keys_named("city", "new york") == ["ny"]
  expect cities().keys_named("city", "ny") == []
}

test "an alias counts as a name, and never finds a record twice" {
  var catalog = cities()
  catalog.add_alias("city", "ny", "Springfield")
  catalog.add_alias("city", "il", "springfield")
  expect catalog.keys_named("city", "springfield") == ["il", "ma", "ny"]
}

test "each collection has its own keys and names" {
  var catalog = cities()
  catalog.add_collection("state")
  catalog.add_record("state", "il", "Illinois")
  expect catalog.keys_named("state", "illinois") == ["il"]
  expect catalog.keys_named("city", "illinois") == []
}

test "a refused record or alias changes nothing" {
  var catalog = cities()
  expect catalog.add_collection("city") fails :duplicate_collection("city")
  expect catalog.add_record("city", "il", "Chicago") fails :duplicate_key("city", "il")
  expect catalog.add_record("town", "x", "Salem") fails :unknown_collection("town")
  expect catalog.add_alias("town", "il", "Spfld") fails :unknown_collection("town")
  expect catalog.add_alias("city", "IL", "Spfld") fails :unknown_key("city", "IL")
  expect catalog == cities()
}
