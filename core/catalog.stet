// The reference data that names are looked up in.
import ./names { fold }
import ./pairs { Id, Pairs }
import ./solver { Candidates }

pub data Record { key: Text, name: Text }

// `by_name` has the records' own names and their aliases, all folded.
type Collection { by_key: Map<Text, Id> = Map(), by_name: Map<Text, Candidates> = Map() }

// `from` and `to` are the names of collections.
internal data Relation { from: Text, to: Text, pairs: Frozen<Pairs> }

pub type Catalog {
  records: List<Record>,
  collections: Map<Text, Collection>,
  relations: Map<Text, Relation>,
}

pub type CatalogError =
  | duplicate_collection(Text)
  | duplicate_key(collection: Text, key: Text)
  | duplicate_relation(Text)
  | unknown_collection(Text)
  | unknown_key(collection: Text, key: Text)
  | unknown_relation(Text)

CatalogError is Shown {
  fn text(self) -> Text {
    match self {
      :duplicate_collection(name) => "there's already a collection called \"{name}\""
      :duplicate_key(collection, key) => "\"{collection}\" already has the key \"{key}\""
      :duplicate_relation(name) => "there's already a relation called \"{name}\""
      :unknown_collection(name) => "there's no collection called \"{name}\""
      :unknown_key(collection, key) => "\"{collection}\" has no key \"{key}\""
      :unknown_relation(name) => "there's no relation called \"{name}\""
    }
  }
}

pub fn Catalog.new() -> Catalog {
  Catalog { records: [], collections: Map(), relations: Map() }
}

// Adds an empty collection, such as "city" or "team".
pub fn Catalog.add_collection(edit self, name: Str) fails CatalogError {
  if @collections.has(name) { fail :duplicate_collection(name) }
  @collections[name] = Collection {}
}

// Adds a record. Its key has to be new to its collection, but any number of records may share a
// name.
pub fn Catalog.add_record(edit self, collection: Str, key: Str, name: Str) fails CatalogError {
  edit found = @collections.get(collection) else fail :unknown_collection(collection)
  if found.by_key.has(key) { fail :duplicate_key(collection, key) }

  id = @records.size
  @records.push(Record { key, name })
  found.by_key[key] = id
  found.add_name(name, id)
}

// Gives a record another name, which counts the same as its own. Records may share an alias.
pub fn Catalog.add_alias(edit self, collection: Str, key: Str, alias: Str) fails CatalogError {
  id = @id_of(collection, key)
  @collections[collection].add_name(alias, id)
}

// Adds an empty relation from one collection to another, or to itself. A record may be related to
// any number of others.
pub fn Catalog.add_relation(edit self, name: Str, from: Str, to: Str) fails CatalogError {
  if @relations.has(name) { fail :duplicate_relation(name) }
  if not @collections.has(from) { fail :unknown_collection(from) }
  if not @collections.has(to) { fail :unknown_collection(to) }
  @relations[name] = Relation { from, to, pairs: Frozen.of(Pairs.new()) }
}

// Says that a relation holds between two records, as in `relate("belongs to", "T1", "D4")`.
pub fn Catalog.relate(edit self, relation: Str, from_key: Str, to_key: Str) fails CatalogError {
  found = @relations.get(relation) else fail :unknown_relation(relation)
  source = @id_of(found.from, from_key)
  target = @id_of(found.to, to_key)
  @relations[relation].pairs.edit_value(pairs => pairs.add(source, target))
}

fn Collection.add_name(edit self, name: Str, id: Id) {
  _ = @by_name.get_or_insert(fold(name), Frozen.of(Set())).edit_value(ids => ids.add(id))
}

fn Catalog.id_of(self, collection: Str, key: Str) -> Id fails CatalogError {
  found = @collections.get(collection) else fail :unknown_collection(collection)
  found.by_key.get(key) else fail :unknown_key(collection, key)
}

// Returns the records that go by a name, which has to be folded already.
internal fn Catalog.named(self, collection: Str, folded: Str) -> Candidates {
  require @has_collection(collection)

  @collections[collection].by_name.get(folded) else Frozen.of(Set())
}

internal fn Catalog.record(self, id: Id) -> read Record { @records[id] }

internal fn Catalog.relation(self, name: Str) -> read Relation? {
  from self

  @relations.get(name)
}

internal fn Catalog.has_collection(self, name: Str) -> Bool { @collections.has(name) }

internal spec fn Catalog.has_key(self, id: Id, key: Str) -> Bool {
  id < @records.size and @records[id].key == key
}

internal spec fn Catalog.relates(self, relation: Str, source: Id, target: Id) -> Bool {
  @relations.get(relation) is some(found) and found.pairs.has(source, target)
}

// Following one relation, and then each of the others, can lead from the source to the target.
internal spec fn Catalog.leads(self, first: Str, then: [Text], source: Id, target: Id) -> Bool {
  last = then.last() else return @relates(first, source, target)
  any middle: Id {
    @leads(first, then[..then.size - 1], source, middle) and @relates(last, middle, target)
  }
}
