// Small random worlds for the model's tests. They have shared names, aliases, blank cells, columns
// that share a collection, and links of up to three relations that form chains and rings.
import byname { Answer, Catalog, Column, Layout, Link, Report }
import random

pub const column_count = 4
const record_count = 4
pub const collections: List<Text> = ["k0", "k1", "k2", "k3"]
pub const header: List<Text> = ["c0", "c1", "c2", "c3"]

// `names` has the records of each collection. A record's key is its position, and it goes by all
// its names.
pub data World {
  names: List<List<List<Text>>>,
  columns: List<ModelColumn>,
  links: List<ModelLink>,
  rows: List<List<Text>>,
}

pub data ModelColumn { collection: Int }
pub data ModelLink { from: Int, to: Int, steps: List<Step> }

// One relation of a link, which ends in the collection that it `reaches`.
pub data Step { reaches: Int, pairs: List<(Int, Int)> }

pub fn draw_world(edit rng: random.Rng) -> World {
  names = List.filled_by(collections.size, _ => List.filled_by(record_count, _ => {
    List.filled_by(1 + rng.below(2), _ => draw_name(edit rng))
  }))

  columns = List.filled_by(column_count, own => ModelColumn {
    collection: if rng.below(3) == 0 { rng.below(collections.size) } else { own },
  })

  links = List.filled_by(rng.below(6), _ => draw_link(edit rng, columns))
  World { names, columns, links, rows: draw_rows(edit rng) }
}

fn draw_name(edit rng: random.Rng) -> Text { "n{rng.below(3)}" }

fn draw_link(edit rng: random.Rng, columns: [ModelColumn]) -> ModelLink {
  source = rng.below(column_count)
  target = (source + 1 + rng.below(column_count - 1)) % column_count
  length = max(1, rng.below(4))

  // A long link's relations are sparse, or it would join every record to every other.
  density = if length == 1 { 2 + rng.below(3) } else { 2 }
  pairs = List.filled_by(record_count * record_count, n => (n / record_count, n % record_count))
  steps = List.filled_by(length, step => Step {
    reaches: if step == length - 1 {
      columns[target].collection
    } else {
      rng.below(collections.size)
    },
    pairs: pairs.filter(_ => rng.below(6) < density),
  })

  ModelLink { from: source, to: target, steps }
}

// Each row differs from the last in one cell, so that contexts are often nearly the same.
fn draw_rows(edit rng: random.Rng) -> List<List<Text>> {
  var row = List.filled_by(column_count, _ => draw_name(edit rng)), rows = List<List<Text>>()
  for _ in 0..10 {
    row[rng.below(column_count)] = if rng.below(5) == 0 { "" } else { draw_name(edit rng) }
    rows.push(row)
  }

  rows
}

pub fn World.resolve(self, answers: [Answer]) -> Report {
  byname.resolve(@catalog(), @layout(), header, @rows, answers)
}

fn World.catalog(self) -> Catalog {
  var catalog = Catalog.new()
  for at, collection in collections {
    catalog.add_collection(collection)
    for key, names in @names[at] {
      catalog.add_record(collection, "{key}", names[0])
      for alias in names[1..] { catalog.add_alias(collection, "{key}", alias) }
    }
  }

  for at, link in @links {
    var start = @columns[link.from].collection
    for position, step in link.steps {
      relation = relation_name(at, position)
      catalog.add_relation(relation, collections[start], collections[step.reaches])
      for (source, target) in step.pairs { catalog.relate(relation, "{source}", "{target}") }
      start = step.reaches
    }
  }

  catalog
}

fn World.layout(self) -> Layout {
  columns = List.filled_by(column_count, at => Column {
    heading: header[at],
    collection: collections[@columns[at].collection],
  })

  links = List.filled_by(@links.size, at => Link {
    from: header[@links[at].from],
    relation: relation_name(at, 0),
    then: List.filled_by(@links[at].steps.size - 1, step => relation_name(at, step + 1)),
    to: header[@links[at].to],
  })

  Layout { columns, links }
}

fn relation_name(link: Int, step: Int) -> Text { "r{link}.{step}" }

// Returns the names of each record that a column's cells could mean.
pub fn World.records(self, column: Int) -> List<List<Text>> { @names[@columns[column].collection] }
