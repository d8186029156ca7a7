// The reference data that names are looked up in.
import ./names { fold }
import ./pairs { Id, Pairs }
import ./solver { Candidates }

pub data Record { key: Text, name: Text }

// `by_name` has the records' own names and their aliases, all folded. `spellings` has the text of
// those that were first given as an alias.
type Collection {
  by_key: Map<Text, Id> = Map(),
  by_name: Map<Text, Candidates> = Map(),
  spellings: Map<Text, Text> = Map(),
}

// `from` and `to` are the names of collections.
internal data Relation { from: Text, to: Text, pairs: Frozen<Pairs> }

pub type Catalog {
  records: List<Record>,
  collections: Map<Text, Collection>,
  relations: Map<Text, Relation>,
}
  // A key finds the record that has it, and a name finds some of its own collection's records.
  claim every _, collection in @collections { collection.indexes(@records) }

spec fn Collection.indexes(self, records: [Record]) -> Bool {
  (every key, id in @by_key { id < records.size and records[id].key == key })
    and every _, ids in @by_name {
      not ids.is_empty()
        and every id in ids { id < records.size and @by_key.get(records[id].key) == id }
    }
}

pub type CatalogError =
  | duplicate_collection(Text)
  | duplicate_key(collection: Text, key: Text)
  | duplicate_relation(Text)
  | unknown_collection(Text)
  | unknown_key(collection: Text, key: Text)
  | unknown_relation(Text)

CatalogError is Shown {
  fn text(self) -> Text {
    match self {
      :duplicate_collection(name) => "there's already a collection called \"{name}\""
      :duplicate_key(collection, key) => "\"{collection}\" already has the key \"{key}\""
      :duplicate_relation(name) => "there's already a relation called \"{name}\""
      :unknown_collection(name) => "there's no collection called \"{name}\""
      :unknown_key(collection, key) => "\"{collection}\" has no key \"{key}\""
      :unknown_relation(name) => "there's no relation called \"{name}\""
    }
  }
}

pub fn Catalog.new() -> Catalog {
  Catalog { records: [], collections: Map(), relations: Map() }
}

// Adds an empty collection, such as "city" or "team".
pub fn Catalog.add_collection(edit self, name: Str) fails CatalogError {
  if @collections.has(name) { fail :duplicate_collection(name) }
  @collections[name] = Collection {}
}

// Adds a record. Its key has to be new to its collection, but any number of records may share a
// name.
pub fn Catalog.add_record(edit self, collection: Str, key: Str, name: Str) fails CatalogError {
  claim succeeds
    == ((old self).has_collection(collection) and (old self).find(collection, key) is none)
  claim if succeeds { @gained_name(old self, collection, key, fold(name)) }

  edit found = @collections.get(collection) else fail :unknown_collection(collection)
  if found.by_key.has(key) { fail :duplicate_key(collection, key) }

  id = @records.size
  @records.push(Record { key, name })
  found.by_key[key] = id
  found.add_name(fold(name), id)
}

// Gives a record another name, which counts the same as its own. Records may share an alias.
pub fn Catalog.add_alias(edit self, collection: Str, key: Str, alias: Str) fails CatalogError {
  claim succeeds == ((old self).find(collection, key) is not none)
  claim if succeeds { @gained_name(old self, collection, key, fold(alias)) }

  id = @id_of(collection, key)
  folded = fold(alias)
  edit found = @collections[collection]
  if not found.by_name.has(folded) { found.spellings[folded] = alias }
  found.add_name(folded, id)
}

// Adds an empty relation from one collection to another, or to itself. A record may be related to
// any number of others.
pub fn Catalog.add_relation(edit self, name: Str, from: Str, to: Str) fails CatalogError {
  if @relations.has(name) { fail :duplicate_relation(name) }
  if not @collections.has(from) { fail :unknown_collection(from) }
  if not @collections.has(to) { fail :unknown_collection(to) }
  @relations[name] = Relation { from, to, pairs: Frozen.of(Pairs.new()) }
}

// Says that a relation holds between two records, as in `relate("belongs to", "T1", "D4")`.
pub fn Catalog.relate(edit self, relation: Str, from_key: Str, to_key: Str) fails CatalogError {
  // That one pair is added, the right way round, and no other is added or lost.
  claim if succeeds {
    every name: Text, a: Id, b: Id {
      @relates(name, a, b)
        == ((old self).relates(name, a, b)
          or name == relation
            and @find(@relations[relation].from, from_key) == a
            and @find(@relations[relation].to, to_key) == b)
    }
  }

  found = @relations.get(relation) else fail :unknown_relation(relation)
  source = @id_of(found.from, from_key)
  target = @id_of(found.to, to_key)
  @relations[relation].pairs.edit_value(pairs => pairs.add(source, target))
}

fn Collection.add_name(edit self, folded: Str, id: Id) {
  _ = @by_name.get_or_insert(folded, Frozen.of(Set())).edit_value(ids => ids.add(id))
}

fn Catalog.id_of(self, collection: Str, key: Str) -> Id fails CatalogError {
  found = @collections.get(collection) else fail :unknown_collection(collection)
  found.by_key.get(key) else fail :unknown_key(collection, key)
}

// Returns the records that go by a name, which has to be folded already.
internal fn Catalog.named(self, collection: Str, folded: Str) -> Candidates {
  require @has_collection(collection)
  claim every id: Id { result.has(id) == @goes_by(collection, id, folded) }
  claim every id in result { @key_of(id) is some(key) and @find(collection, key) == id }

  @collections[collection].by_name.get(folded) else Frozen.of(Set())
}

internal fn Catalog.has_name(self, collection: Str, folded: Str) -> Bool {
  claim result == any id: Id { @goes_by(collection, id, folded) }

  @collections.get(collection) is some(found) and found.by_name.has(folded)
}

internal fn Catalog.ids_in(self, collection: Str) -> Candidates {
  Frozen.of(Set.of(@collections[collection].by_key.values()))
}

// Returns a collection's folded names and aliases, apart from a blank one.
internal fn Catalog.names_in(self, collection: Str) -> List<Text> {
  @collections[collection].by_name.keys().filter(name => not name.is_empty())
}

// Returns one of those names as it was first given.
internal fn Catalog.spelling(self, collection: Str, folded: Str) -> Text {
  found = @collections[collection]
  found.spellings.get(folded) else @records[found.by_name[folded].key_at(0)].name
}

internal fn Catalog.record(self, id: Id) -> read Record { @records[id] }

internal fn Catalog.relation(self, name: Str) -> read Relation? {
  from self

  @relations.get(name)
}

internal fn Catalog.has_collection(self, name: Str) -> Bool { @collections.has(name) }

internal spec fn Catalog.has_key(self, id: Id, key: Str) -> Bool {
  id < @records.size and @records[id].key == key
}

internal spec fn Catalog.key_of(self, id: Id) -> Text? { @records.get(id)?.key }

// Returns the record that has this key in this collection.
internal spec fn Catalog.find(self, collection: Str, key: Str) -> Id? {
  (try @collections.get(collection)).by_key.get(key)
}

// The record is in this collection, and has this name or alias.
internal spec fn Catalog.goes_by(self, collection: Str, id: Id, folded: Str) -> Bool {
  @collections.get(collection) is some(found)
    and found.by_name.get(folded) is some(ids)
    and ids.has(id)
}

// The record with this key now goes by the name, and no other name was added or lost.
spec fn Catalog.gained_name(self, was: Catalog, collection: Str, key: Str, folded: Str) -> Bool {
  @find(collection, key) is some(named) and every among: Text, id: Id, name: Text {
    @goes_by(among, id, name)
      == (was.goes_by(among, id, name) or among == collection and id == named and name == folded)
  }
}

internal spec fn Catalog.relates(self, relation: Str, source: Id, target: Id) -> Bool {
  @relations.get(relation) is some(found) and found.pairs.has(source, target)
}

// Following one relation, and then each of the others, can lead from the source to the target.
internal spec fn Catalog.leads(self, first: Str, then: [Text], source: Id, target: Id) -> Bool {
  last = then.last() else return @relates(first, source, target)
  any middle: Id {
    @leads(first, then[..then.size - 1], source, middle) and @relates(last, middle, target)
  }
}
