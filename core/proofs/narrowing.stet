// The terms in which a Row's own methods make their claims. Other modules don't rely on them.
part of rows

spec fn Cell.stands_for(self, catalog: Catalog, ids: Candidates) -> Bool {
  if solver.only(ids) is some(id) {
    self is :key(key) and catalog.has_key(id, key)
  } else {
    self is :open
  }
}

// A key fits, and any other record that fits was ruled out by an answer. A name is only left open
// if no record fits, or several do, or an answer would be overruled.
spec fn Row.is_right(
  self,
  catalog: Catalog,
  book: AnswerBook,
  candidates: [Candidates],
  ties: [Tie],
  at: Int,
  cell: Cell,
) -> Bool {
  opaque
  match cell {
    :key(key) => any id: Id {
      catalog.has_key(id, key)
        and solver.fits(at, id, candidates, ties)
        and every reading: List<Id> {
          if solver.is_reading(reading, candidates, ties) {
            reading.get(at) == id or @rules_out(catalog, book, reading)
          }
        }
    }
    :open => @is_held(catalog, book, candidates, ties)
      or every id: Id { not fits_alone(at, id, candidates, ties) }
    :blank => false
  }
}

spec fn keys_keep_ties(
  catalog: Catalog,
  candidates: [Candidates],
  ties: [Tie],
  cells: [Cell],
) -> Bool {
  cells.size == candidates.size and every tie in ties {
    if cells.get(tie.from) is some(:key(from_key)) and cells.get(tie.to) is some(:key(to_key)) {
      any source: Id, target: Id {
        tie.route.has(source, target)
          and candidates[tie.from].has(source)
          and catalog.has_key(source, from_key)
          and candidates[tie.to].has(target)
          and catalog.has_key(target, to_key)
      }
    }
  }
}

// The question has no answer that counts, and has the row's context as the earlier answers left it.
// An issue that has no topic is only raised if there's no reading.
spec fn Row.is_fair(
  self,
  catalog: Catalog,
  book: AnswerBook,
  candidates: [Candidates],
  ties: [Tie],
  question: Topic?,
) -> Bool {
  opaque
  topic = question
    else return every reading: List<Id> { not solver.is_reading(reading, candidates, ties) }
  any progress: Progress, asked: Size {
    @reaches(catalog, book, candidates, ties, progress)
      and @may_ask(catalog, book, progress, asked, topic)
  }
}

spec fn Row.may_ask(
  self,
  catalog: Catalog,
  book: AnswerBook,
  progress: Progress,
  asked: Size,
  topic: Topic,
) -> Bool {
  asked < progress.fitting.size
    and @gives_topic(catalog, progress.fitting, asked, topic)
    and @is_unanswered(catalog, book, progress, asked, topic)
    and (progress.fitting[asked].size > 1 or @overrules(catalog, book, progress, asked))
}

spec fn Row.is_held(
  self,
  catalog: Catalog,
  book: AnswerBook,
  candidates: [Candidates],
  ties: [Tie],
) -> Bool {
  opaque
  any progress: Progress, asked: Size {
    @reaches(catalog, book, candidates, ties, progress)
      and @overrules(catalog, book, progress, asked)
  }
}

// Just one record fits the name, and the last answer about it chose another.
spec fn Row.overrules(
  self,
  catalog: Catalog,
  book: AnswerBook,
  progress: Progress,
  asked: Size,
) -> Bool {
  opaque
  progress.fitting.get(asked) is some(ids) and ids.size == 1 and any at, answer in book.answers {
    @is_last(catalog, book, progress, asked, at) and not is_just(catalog, ids, answer.key)
  }
}

spec fn is_just(catalog: Catalog, ids: Candidates, key: Str) -> Bool {
  ids.size == 1 and every id in ids { catalog.has_key(id, key) }
}

// Each answer to this topic is followed by one about the same name, to another topic.
spec fn Row.is_unanswered(
  self,
  catalog: Catalog,
  book: AnswerBook,
  progress: Progress,
  asked: Size,
  topic: Topic,
) -> Bool {
  opaque
  every at, answer in book.answers {
    answer.topic != topic or any later in at + 1..book.answers.size {
      book.answers[later].topic != topic
        and @is_about(catalog, progress, asked, book.answers[later].topic)
    }
  }
}

// The answer at this position is the last one about the name.
spec fn Row.is_last(
  self,
  catalog: Catalog,
  book: AnswerBook,
  progress: Progress,
  asked: Size,
  at: Size,
) -> Bool {
  at < book.answers.size
    and @is_about(catalog, progress, asked, book.answers[at].topic)
    and every later in at + 1..book.answers.size {
      not @is_about(catalog, progress, asked, book.answers[later].topic)
    }
}

spec fn Row.is_about(
  self,
  catalog: Catalog,
  progress: Progress,
  asked: Size,
  topic: Topic,
) -> Bool {
  opaque
  asked < @named.size
    and progress.fitting.size == @named.size
    and topic.asked == @named[asked].column.heading
    and topic.facts.size == @named.size
    and topic.facts[asked].open_name is not none
    and @accepts_context(topic.context)
    and every at, cell in @named {
      cell.accepts_fact(catalog, progress.fitting[at], progress.answered.has(at), topic.facts[at])
    }
}

// An earlier question that had this fact is still about the cell, whichever records fitted then.
spec fn NamedCell.accepts_fact(
  self,
  catalog: Catalog,
  ids: Candidates,
  is_answered: Bool,
  fact: Fact,
) -> Bool {
  fact.heading == @column.heading
    and fact.collection == @column.collection
    and if fact.open_name is some(name) {
      name == @folded and not is_answered
    } else {
      fact.keys.size == 1 and is_just(catalog, ids, fact.keys[0])
    }
}

spec fn Row.reaches(
  self,
  catalog: Catalog,
  book: AnswerBook,
  candidates: [Candidates],
  ties: [Tie],
  progress: Progress,
) -> Bool {
  @narrows_to(catalog, book, candidates, ties, progress.fitting)
    and progress.follows(candidates, ties)
}

// Each answered name is settled, and just the readings that agree with those are left.
spec fn Progress.follows(self, candidates: [Candidates], ties: [Tie]) -> Bool {
  opaque
  @fitting.size == candidates.size
    and solver.is_narrowed(@fitting, ties)
    and (every at in @answered { at < @fitting.size and @fitting[at].size == 1 })
    and every reading: List<Id> {
      if solver.is_reading(reading, candidates, ties)
          and (every at in @answered { @fitting[at].has(reading[at]) }) {
        is_within(reading, @fitting)
      }
    }
}

// All that's kept fits the row, and a reading is only lost if an answer rules it out.
spec fn Row.narrows_to(
  self,
  catalog: Catalog,
  book: AnswerBook,
  candidates: [Candidates],
  ties: [Tie],
  fitting: [Candidates],
) -> Bool {
  fitting.size == candidates.size
    and (every at in 0..fitting.size {
      every id in fitting[at] { solver.fits(at, id, candidates, ties) }
    })
    and every reading: List<Id> {
      if solver.is_reading(reading, candidates, ties) {
        is_within(reading, fitting) or @rules_out(catalog, book, reading)
      }
    }
}

// A person was asked about one of these names, in a context that this reading shares, and chose
// another record.
spec fn Row.rules_out(self, catalog: Catalog, book: AnswerBook, reading: [Id]) -> Bool {
  opaque
  any fitting: List<Candidates>, asked: Size, topic: Topic {
    @gives_topic(catalog, fitting, asked, topic)
      and is_within(reading, fitting)
      and asked < reading.size
      and any answer in book.answers {
        answer.topic == topic and not catalog.has_key(reading[asked], answer.key)
      }
  }
}

spec fn is_within(reading: [Id], cells: [Candidates]) -> Bool {
  reading.size == cells.size and every at in 0..cells.size { cells[at].has(reading[at]) }
}

// The topic asks about this cell. It has all of the row's other cells, under their headings.
spec fn Row.gives_topic(
  self,
  catalog: Catalog,
  fitting: [Candidates],
  asked: Size,
  topic: Topic,
) -> Bool {
  opaque
  asked < @named.size
    and fitting.size == @named.size
    and topic.asked == @named[asked].column.heading
    and topic.facts.size == @named.size
    and @gives_context(topic.context)
    and every at, cell in @named {
      cell.gives_fact(catalog, fitting[at], at == asked, topic.facts[at])
    }
}

spec fn Row.gives_context(self, context: [(Text, Text)]) -> Bool {
  context == @context.folded() and @is_listed_in(context)
}

spec fn Row.accepts_context(self, context: [(Text, Text)]) -> Bool {
  @is_listed_in(context)
    and (context == @context.folded()
      or any each in @context.accepted(@names()) { each == context })
}

spec fn Row.is_listed_in(self, folded: [(Text, Text)]) -> Bool {
  lists(folded, @context.cells, @names())
}

// This is the very fact that today's question has for the cell.
spec fn NamedCell.gives_fact(
  self,
  catalog: Catalog,
  ids: Candidates,
  is_asked: Bool,
  fact: Fact,
) -> Bool {
  fact.heading == @column.heading
    and fact.collection == @column.collection
    and (if is_asked or ids.size > 1 { fact.open_name == @folded } else { fact.open_name is none })
    and fact.keys.size == ids.size
    and (every id in ids {
      any key in fact.keys { catalog.has_key(id, key) }
    })
    and every key in fact.keys {
      any id in ids { catalog.has_key(id, key) }
    }
}

// No two of a cell's candidates have the same key.
spec fn have_own_keys(catalog: Catalog, cells: [Candidates]) -> Bool {
  every ids in cells {
    every id in ids {
      every other in ids { id == other or catalog.key_of(id) != catalog.key_of(other) }
    }
  }
}

spec fn fits_alone(cell: Int, id: Id, candidates: [Candidates], ties: [Tie]) -> Bool {
  solver.fits(cell, id, candidates, ties) and every other: Id {
    other == id or not solver.fits(cell, other, candidates, ties)
  }
}

spec fn Row.has_distinct_headings(self) -> Bool {
  every later in 0..@named.size {
    every earlier in 0..later {
      @named[earlier].column.heading != @named[later].column.heading
    }
  }
}

// The row has each name under its own heading, the context cells, and nothing else.
spec fn Row.is_from(self, catalog: Catalog, group: Group, texts: GroupTexts) -> Bool {
  (every later in 0..@named.size {
    every earlier in 0..later { @named[earlier].member < @named[later].member }
  })
    and (every cell in @named {
      cell.member < min(group.columns.size, texts.own.size)
        and cell.column == group.columns[cell.member].column
        and cell.text == texts.own[cell.member]
        and cell.folded == fold(cell.text)
        and not group.blanks.has(catalog, cell.column.collection, cell.folded)
    })
    and (every member, text in texts.own {
      member < group.columns.size
        and (group.blanks.has(catalog, group.columns[member].column.collection, fold(text))
          or any cell in @named { cell.member == member })
    })
    and @context.is_from(group.context, texts.context)
}

spec fn Row.has_candidates(self, catalog: Catalog, candidates: [Candidates]) -> Bool {
  candidates.size == @named.size and every at, cell in @named {
    (every id: Id {
      candidates[at].has(id) == catalog.goes_by(cell.column.collection, id, cell.folded)
    })
      and every id in candidates[at] {
        catalog.key_of(id) is some(key) and catalog.find(cell.column.collection, key) == id
      }
  }
}

proof fn narrowed_cell_is_right(
  row: Row,
  catalog: Catalog,
  book: AnswerBook,
  candidates: [Candidates],
  ties: [Tie],
  fitting: [Candidates],
  at: Size,
  cell: Cell,
) {
  require row.narrows_to(catalog, book, candidates, ties, fitting)
  require at < fitting.size, not fitting[at].is_empty(), cell.stands_for(catalog, fitting[at])
  claim row.is_right(catalog, book, candidates, ties, at, cell)
}

// An answer to today's question is about its name.
proof fn own_topic_is_about(
  row: Row,
  catalog: Catalog,
  candidates: [Candidates],
  ties: [Tie],
  progress: Progress,
  asked: Size,
  topic: Topic,
) {
  require progress.follows(candidates, ties),
    row.gives_topic(catalog, progress.fitting, asked, topic)
  require asked < progress.fitting.size, progress.fitting[asked].size > 1
  claim row.is_about(catalog, progress, asked, topic)
}

// This name is now answered, and just the readings that give it the key's record are left.
spec fn Progress.settles(
  self,
  before: Progress,
  catalog: Catalog,
  asked: Size,
  key: Str,
  ties: [Tie],
) -> Bool {
  @answered == before.answered + [asked]
    and asked < @fitting.size
    and @fitting.size == before.fitting.size
    and solver.is_narrowed(@fitting, ties)
    and (every at, ids in @fitting {
      not ids.is_empty() and every id in ids { before.fitting[at].has(id) }
    })
    and is_just(catalog, @fitting[asked], key)
    and every reading: List<Id> {
      if solver.is_reading(reading, before.fitting, ties) and @fitting[asked].has(reading[asked]) {
        is_within(reading, @fitting)
      }
    }
}

proof fn answer_is_followed(
  row: Row,
  catalog: Catalog,
  book: AnswerBook,
  candidates: [Candidates],
  ties: [Tie],
  before: Progress,
  after: Progress,
  asked: Size,
  answer: Answer,
) {
  require row.reaches(catalog, book, candidates, ties, before), have_own_keys(catalog, candidates)
  require book.answers.has(answer), row.gives_topic(catalog, before.fitting, asked, answer.topic)
  require after.settles(before, catalog, asked, answer.key, ties)
  claim row.reaches(catalog, book, candidates, ties, after)

  spec id = after.fitting[asked].keys()[0]
  prove after.fitting[asked].has(id)
  prove every reading: List<Id> {
    if is_within(reading, before.fitting) and reading[asked] != id {
      row.rules_out(catalog, book, reading)
    }
  } by {
    prove candidates[asked].has(id) and candidates[asked].has(reading[asked])
    prove not catalog.has_key(reading[asked], answer.key)
  }

  prove every reading: List<Id> {
    if solver.is_reading(reading, candidates, ties) and is_within(reading, before.fitting) {
      solver.is_reading(reading, before.fitting, ties)
    }
  }

  prove after.follows(candidates, ties) by {
    prove every at in before.answered { after.fitting[at].size == 1 } by {
      spec ids = after.fitting[at].keys()
      if ids.size > 1 {
        prove before.fitting[at].has(ids[0]) and before.fitting[at].has(ids[1])
      }
    }
  }
}

// An answer to this question would have chosen the one record that fits, so it can't be the last.
proof fn one_choice_is_fair(
  row: Row,
  catalog: Catalog,
  book: AnswerBook,
  candidates: [Candidates],
  ties: [Tie],
  progress: Progress,
  asked: Size,
  question: Topic?,
) {
  require row.reaches(catalog, book, candidates, ties, progress), row.has_distinct_headings()
  require row.overrules(catalog, book, progress, asked)
  require question is some(topic) and row.gives_topic(catalog, progress.fitting, asked, topic)
  claim row.is_fair(catalog, book, candidates, ties, question)

  topic = question else return
  prove row.may_ask(catalog, book, progress, asked, topic) by {
    unfold row.gives_topic(catalog, progress.fitting, asked, topic)
    prove every key: Text {
      if topic.offers(key) { topic.facts[asked].keys.has(key) }
    }

    unfold row.overrules(catalog, book, progress, asked)
    prove every answer in book.answers {
      if answer.topic == topic { is_just(catalog, progress.fitting[asked], answer.key) }
    }

    unfold row.is_unanswered(catalog, book, progress, asked, topic)
  }
}
