// The terms in which a Row's own methods make their claims. Other modules don't rely on them.
part of rows

spec fn Cell.stands_for(self, catalog: Catalog, ids: Candidates) -> Bool {
  if solver.only(ids) is some(id) {
    self is :key(key) and catalog.has_key(id, key)
  } else {
    self is :open
  }
}

// A key fits, and any other record that fits was ruled out by an answer. A name is only left open
// if no record fits, or several do.
spec fn Row.is_right(
  self,
  catalog: Catalog,
  book: AnswerBook,
  candidates: [Candidates],
  ties: [Tie],
  at: Int,
  cell: Cell,
) -> Bool {
  opaque
  match cell {
    :key(key) => any id: Id {
      catalog.has_key(id, key)
        and solver.fits(at, id, candidates, ties)
        and every reading: List<Id> {
          if solver.is_reading(reading, candidates, ties) {
            reading.get(at) == id or @rules_out(catalog, book, reading)
          }
        }
    }
    :open => every id: Id { not fits_alone(at, id, candidates, ties) }
    :blank => false
  }
}

spec fn keys_keep_ties(
  catalog: Catalog,
  candidates: [Candidates],
  ties: [Tie],
  cells: [Cell],
) -> Bool {
  cells.size == candidates.size and every tie in ties {
    if cells.get(tie.from) is some(:key(from_key)) and cells.get(tie.to) is some(:key(to_key)) {
      any source: Id, target: Id {
        tie.route.has(source, target)
          and candidates[tie.from].has(source)
          and catalog.has_key(source, from_key)
          and candidates[tie.to].has(target)
          and catalog.has_key(target, to_key)
      }
    }
  }
}

// The question hasn't been answered, and has the row's context as the earlier answers left it.
// An issue that has no topic is only raised if there's no reading.
spec fn Row.is_fair(
  self,
  catalog: Catalog,
  book: AnswerBook,
  candidates: [Candidates],
  ties: [Tie],
  question: Topic?,
) -> Bool {
  opaque
  topic = question
    else return every reading: List<Id> { not solver.is_reading(reading, candidates, ties) }
  book.key_for(topic) is none and any fitting: List<Candidates>, asked: Size {
    @narrows_to(catalog, book, candidates, ties, fitting)
      and @has_topic(catalog, fitting, asked, topic)
  }
}

// All that's kept fits the row, and a reading is only lost if an answer rules it out.
spec fn Row.narrows_to(
  self,
  catalog: Catalog,
  book: AnswerBook,
  candidates: [Candidates],
  ties: [Tie],
  fitting: [Candidates],
) -> Bool {
  fitting.size == candidates.size
    and (every at in 0..fitting.size {
      every id in fitting[at] { solver.fits(at, id, candidates, ties) }
    })
    and every reading: List<Id> {
      if solver.is_reading(reading, candidates, ties) {
        is_within(reading, fitting) or @rules_out(catalog, book, reading)
      }
    }
}

// A person was asked about one of these names, in a context that this reading shares, and chose
// another record.
spec fn Row.rules_out(self, catalog: Catalog, book: AnswerBook, reading: [Id]) -> Bool {
  opaque
  any fitting: List<Candidates>, asked: Size, topic: Topic {
    @has_topic(catalog, fitting, asked, topic)
      and is_within(reading, fitting)
      and asked < reading.size
      and book.key_for(topic) is some(key)
      and not catalog.has_key(reading[asked], key)
  }
}

spec fn is_within(reading: [Id], cells: [Candidates]) -> Bool {
  reading.size == cells.size and every at in 0..cells.size { cells[at].has(reading[at]) }
}

// The topic asks about this open cell. It has all of the row's other cells, under their headings.
spec fn Row.has_topic(
  self,
  catalog: Catalog,
  fitting: [Candidates],
  asked: Size,
  topic: Topic,
) -> Bool {
  opaque
  asked < @named.size
    and fitting.size == @named.size
    and fitting[asked].size > 1
    and topic.asked == @named[asked].column.heading
    and topic.facts.size == @named.size
    and (every at, cell in @named { cell.has_fact(catalog, fitting[at], topic.facts[at]) })
    and topic.plain.size == @plain.size
    and every at, cell in @plain {
      topic.plain[at].0 == cell.heading and topic.plain[at].1 == fold(cell.text)
    }
}

spec fn Named.has_fact(self, catalog: Catalog, ids: Candidates, fact: Fact) -> Bool {
  fact.heading == @column.heading
    and fact.collection == @column.collection
    and (if ids.size > 1 { fact.open_name == @folded } else { fact.open_name is none })
    and fact.keys.size == ids.size
    and (every id in ids {
      any key in fact.keys { catalog.has_key(id, key) }
    })
    and every key in fact.keys {
      any id in ids { catalog.has_key(id, key) }
    }
}

// No two of a cell's candidates have the same key.
spec fn have_own_keys(catalog: Catalog, cells: [Candidates]) -> Bool {
  every ids in cells {
    every id in ids {
      every other in ids { id == other or catalog.key_of(id) != catalog.key_of(other) }
    }
  }
}

spec fn fits_alone(cell: Int, id: Id, candidates: [Candidates], ties: [Tie]) -> Bool {
  solver.fits(cell, id, candidates, ties) and every other: Id {
    other == id or not solver.fits(cell, other, candidates, ties)
  }
}

spec fn Row.has_distinct_headings(self) -> Bool {
  every later in 0..@named.size {
    every earlier in 0..later {
      @named[earlier].column.heading != @named[later].column.heading
    }
  }
}

// The row has each text that isn't blank, under its own heading, and nothing else.
spec fn Row.is_from(self, group: Group, texts: [Str]) -> Bool {
  (every later in 0..@named.size {
    every earlier in 0..later { @named[earlier].member < @named[later].member }
  })
    and (every cell in @named {
      cell.member < min(group.columns.size, texts.size)
        and cell.column == group.columns[cell.member].column
        and cell.folded == fold(texts[cell.member])
        and not cell.folded.is_empty()
    })
    and (every cell in @plain {
      not fold(cell.text).is_empty() and any at, text in texts { is_plain(cell, group, at, text) }
    })
    and every at, text in texts {
      if not fold(text).is_empty() {
        if at < group.columns.size {
          any cell in @named { cell.member == at }
        } else {
          any cell in @plain { is_plain(cell, group, at, text) }
        }
      }
    }
}

spec fn is_plain(cell: Typed, group: Group, at: Int, text: Str) -> Bool {
  cell.text == text
    and (group.context.given + group.context.deciding).get(at - group.columns.size) is some(placed)
    and placed.0 == cell.heading
}

spec fn Row.has_candidates(self, catalog: Catalog, candidates: [Candidates]) -> Bool {
  candidates.size == @named.size and every at, cell in @named {
    (every id: Id {
      candidates[at].has(id) == catalog.goes_by(cell.column.collection, id, cell.folded)
    })
      and every id in candidates[at] {
        catalog.key_of(id) is some(key) and catalog.find(cell.column.collection, key) == id
      }
  }
}

proof fn narrowed_cell_is_right(
  row: Row,
  catalog: Catalog,
  book: AnswerBook,
  candidates: [Candidates],
  ties: [Tie],
  fitting: [Candidates],
  at: Size,
  cell: Cell,
) {
  require row.narrows_to(catalog, book, candidates, ties, fitting)
  require at < fitting.size, not fitting[at].is_empty(), cell.stands_for(catalog, fitting[at])
  claim row.is_right(catalog, book, candidates, ties, at, cell)
}
