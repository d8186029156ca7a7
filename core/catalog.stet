// The reference data that names are looked up in.
import ./names { fold }

// A record's position in its catalog. One numbering covers every collection.
pub type Id = Size

pub data Record { key: Text, name: Text }

// `by_name` has the records' own names and their aliases, all folded.
type Collection { by_key: Map<Text, Id> = Map(), by_name: Map<Text, Set<Id>> = Map() }

pub type Catalog { records: List<Record>, collections: Map<Text, Collection> }

pub type CatalogError =
  | duplicate_collection(Text)
  | duplicate_key(collection: Text, key: Text)
  | unknown_collection(Text)
  | unknown_key(collection: Text, key: Text)

CatalogError is Shown {
  fn text(self) -> Text {
    match self {
      :duplicate_collection(name) => "there's already a collection called \"{name}\""
      :duplicate_key(collection, key) => "\"{collection}\" already has the key \"{key}\""
      :unknown_collection(name) => "there's no collection called \"{name}\""
      :unknown_key(collection, key) => "\"{collection}\" has no key \"{key}\""
    }
  }
}

pub fn Catalog.new() -> Catalog { Catalog { records: [], collections: Map() } }

// Adds an empty collection, such as "city" or "team".
pub fn Catalog.add_collection(edit self, name: Str) fails CatalogError {
  if @collections.has(name) { fail :duplicate_collection(name) }
  @collections[name] = Collection {}
}

// Adds a record. Its key has to be new to its collection, but any number of records may share a
// name.
pub fn Catalog.add_record(edit self, collection: Str, key: Str, name: Str) fails CatalogError {
  edit found = @collections.get(collection) else fail :unknown_collection(collection)
  if found.by_key.has(key) { fail :duplicate_key(collection, key) }

  id = @records.size
  @records.push(Record { key, name })
  found.by_key[key] = id
  found.add_name(name, id)
}

// Gives a record another name, which counts the same as its own. Records may share an alias.
pub fn Catalog.add_alias(edit self, collection: Str, key: Str, alias: Str) fails CatalogError {
  id = @id_of(collection, key)
  @collections[collection].add_name(alias, id)
}

fn Collection.add_name(edit self, name: Str, id: Id) {
  @by_name.get_or_insert(fold(name), Set()).add(id)
}

fn Catalog.id_of(self, collection: Str, key: Str) -> Id fails CatalogError {
  found = @collections.get(collection) else fail :unknown_collection(collection)
  found.by_key.get(key) else fail :unknown_key(collection, key)
}

// Returns the records that go by a name, which has to be folded already.
internal fn Catalog.named(self, collection: Str, folded: Str) -> read Set<Id>? {
  from self

  (try @collections.get(collection)).by_name.get(folded)
}

internal fn Catalog.record(self, id: Id) -> read Record { @records[id] }
