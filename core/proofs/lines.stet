// Carries what's proved of a Row, its candidates and its ties over to the terms of rules.stet.
part of rows

// The same row, seen both ways. `indexes` has the layout's column for each of the Row's names.
spec data Views {
  line: Line,
  row: Row,
  book: AnswerBook,
  linked: List<Size>,
  indexes: List<Size>,
  candidates: List<Candidates>,
  ties: List<Tie>,
}

spec fn Views.agree(self) -> Bool {
  @same_names()
    and @same_order()
    and @same_candidates()
    and @same_links()
    and @same_context()
    and @book.is_of(@line.answers, @line.layout.headings())
}

spec fn Views.same_names(self) -> Bool {
  @indexes.size == @row.named.size
    and (every at, index in @indexes {
      @indexes.find(index) == at
        and @line.layout.columns.get(index) == @row.named[at].column
        and @line.name(index) == @row.named[at].folded
    })
    and (every index: Size { @indexes.has(index) == @line.is_named(@linked, index) })
    and every index in @linked {
      @line.layout.columns.get(index) is some(column)
        and @line.layout.column_called(column.heading) == index
    }
}

spec fn Views.same_order(self) -> Bool {
  opaque
  every later in 0..@indexes.size {
    every earlier in 0..later { @indexes[earlier] < @indexes[later] }
  }
}

spec fn Views.same_candidates(self) -> Bool {
  @candidates.size == @indexes.size and every at, index in @indexes {
    (every id: Id { @candidates[at].has(id) == @line.is_candidate(index, id) })
      and every id in @candidates[at] {
        @line.catalog.key_of(id) is some(key) and @line.record(index, key) == id
      }
  }
}

spec fn Views.same_links(self) -> Bool {
  opaque
  (every tie in @ties {
    any link in @line.layout.links { @stands_for(tie, link) }
  })
    and every link in @line.layout.links {
      every first: Size, second: Size {
        if @line.layout.joins(link, first, second)
            and @indexes.has(first)
            and @indexes.has(second) {
          any tie in @ties { @stands_for(tie, link) }
        }
      }
    }
}

spec fn Views.stands_for(self, tie: Tie, link: Link) -> Bool {
  tie.from < @indexes.size
    and tie.to < @indexes.size
    and @line.layout.joins(link, @indexes[tie.from], @indexes[tie.to])
    and is_route_for(link, @line.catalog, tie.route)
}

spec fn Views.same_context(self) -> Bool {
  opaque
  (every cell in @row.context.cells { fold(cell.text) == @line.name_under(cell.heading) })
    and (every cell in @row.named { cell.folded == fold(cell.text) })
    and every index in @linked {
      @line.layout.columns.get(index) is some(column) and every heading in column.context {
        any cell in @row.context.cells { cell.heading == heading }
      }
    }
}

spec fn Views.is_reading(self, reading: [Id]) -> Bool {
  solver.is_reading(reading, @candidates, @ties)
}

spec fn Views.are_alike(self, reading: [Id], meant: Meaning) -> Bool {
  reading.size == @indexes.size and every at, index in @indexes { meant.of(index) == reading[at] }
}

spec fn Views.reading_of(self, meant: Meaning) -> List<Id> {
  @indexes.map(index => meant.of(index) else 0)
}

proof fn meaning_is_reading(views: Views, meant: Meaning) {
  require views.same_names(), views.same_candidates(), views.same_links()
  require views.line.can_mean(views.linked, meant)
  claim views.are_alike(views.reading_of(meant), meant)
  claim views.is_reading(views.reading_of(meant))

  unfold views.line.can_mean(views.linked, meant)
  unfold views.same_links()
  prove every index in views.indexes { views.line.is_named(views.linked, index) }
}

proof fn reading_is_meaning(views: Views, reading: [Id]) {
  spec meant = Meaning { columns: views.indexes, ids: reading }

  require views.agree(), views.is_reading(reading)

  claim views.are_alike(reading, meant) and views.line.can_mean(views.linked, meant)
  claim every at, index in views.indexes { views.line.fits(views.linked, index, reading[at]) }

  prove views.are_alike(reading, meant)
  prove views.line.can_mean(views.linked, meant) by {
    unfold views.line.can_mean(views.linked, meant)
    unfold views.same_links()
  }
}

proof fn same_records_fit(views: Views, at: Size, id: Id) {
  require views.agree(), at < views.indexes.size
  claim solver.fits(at, id, views.candidates, views.ties)
    == views.line.fits(views.linked, views.indexes[at], id)
  prove every reading: List<Id> {
    if views.is_reading(reading) {
      views.line.fits(views.linked, views.indexes[at], reading[at])
    }
  } by {
    reading_is_meaning(views, reading)
  }

  prove every meant: Meaning {
    if views.line.can_mean(views.linked, meant) and meant.of(views.indexes[at]) == id {
      solver.fits(at, id, views.candidates, views.ties)
    }
  } by {
    meaning_is_reading(views, meant)
  }
}

proof fn same_topic(
  views: Views,
  meant: Meaning,
  reading: [Id],
  fitting: [Candidates],
  asked: Size,
  topic: Topic,
) {
  spec line = views.line

  require views.agree(), views.are_alike(reading, meant), is_within(reading, fitting)
  require views.row.gives_topic(line.catalog, fitting, asked, topic)

  claim asked < views.indexes.size
    and line.matches(views.linked, meant, views.indexes[asked], topic, :by_choices)
  prove every index in views.linked {
    rules.matches_cell(
      topic,
      line.layout.columns[index],
      line.name(index),
      line.key(meant, index),
      :by_choices,
    )
  } by {
    same_cell(views, meant, reading, fitting, asked, topic, index, line.layout.columns[index])
  }

  prove every index in views.linked { line.has_context(topic, line.layout.columns[index]) } by {
    same_context_cells(views, topic, index, line.layout.columns[index])
  }
}

proof fn same_context_cells(views: Views, topic: Topic, index: Size, column: Column) {
  spec line = views.line

  require views.same_names(), views.same_context(), views.row.is_listed_in(topic.context)
  require views.linked.has(index), line.layout.columns.get(index) == column

  claim line.has_context(topic, column)
  prove every at, cell in views.row.named {
    cell.folded == line.name_under(cell.column.heading) and not cell.folded.is_empty()
  } by {
    prove line.is_named(views.linked, views.indexes[at])
  }

  prove every heading in column.context {
    rules.has_context_cell(topic, heading, line.name_under(heading))
  } by {
    prove every other: Text {
      if fold(other) == fold(heading) { line.name_under(other) == line.name_under(heading) }
    } by {
      unfold layout.place_called(line.header, other)
      unfold layout.place_called(line.header, heading)
    }

    unfold views.same_context()
    unfold lists(topic.context, views.row.context.cells, views.row.names())
  }
}

proof fn same_cell(
  views: Views,
  meant: Meaning,
  reading: [Id],
  fitting: [Candidates],
  asked: Size,
  topic: Topic,
  index: Size,
  column: Column,
) {
  spec line = views.line

  require views.same_names(), views.are_alike(reading, meant), is_within(reading, fitting)
  require views.linked.has(index), line.layout.columns.get(index) == column
  require topic.facts.size == views.indexes.size
  require every at, cell in views.row.named {
    cell.gives_fact(line.catalog, fitting[at], at == asked, topic.facts[at])
  }

  claim rules.matches_cell(topic, column, line.name(index), line.key(meant, index), :by_choices)

  if views.indexes.find(index) is some(own) {
    prove fitting[own].has(reading[own]) and fitting[own].size >= 1
    prove line.key(meant, index) is some(key) and topic.facts[own].keys.has(key)
  }
}

proof fn same_answers_apply(views: Views, meant: Meaning, reading: [Id]) {
  spec line = views.line

  require views.agree(), views.are_alike(reading, meant)

  claim if views.row.rules_out(line.catalog, views.book, reading) {
    line.rules_out(views.linked, meant)
  }

  prove every fitting: List<Candidates>, asked: Size, topic: Topic {
    if views.row.gives_topic(line.catalog, fitting, asked, topic)
        and is_within(reading, fitting)
        and asked < reading.size
        and (any answer in views.book.answers {
          answer.topic == topic and not line.catalog.has_key(reading[asked], answer.key)
        }) {
      line.rules_out(views.linked, meant)
    }
  } by {
    same_topic(views, meant, reading, fitting, asked, topic)
    prove every at, answer in views.book.answers {
      if answer.topic == topic and not line.catalog.has_key(reading[asked], answer.key) {
        line.rules_out(views.linked, meant)
      }
    } by {
      rules.like_topics_agree(
        line,
        views.linked,
        meant,
        views.indexes[asked],
        topic,
        line.answers[at].topic,
      )
    }
  }
}

proof fn same_answer(views: Views, at: Size) {
  spec given = views.line.answers

  require views.book.is_of(given, views.line.layout.headings()), at < views.book.answers.size

  claim at < given.size
    and views.book.answers[at].key == given[at].key
    and views.book.answers[at].topic.is_like(given[at].topic)
}

proof fn cell_is_right(views: Views, at: Size, cell: Cell) {
  spec line = views.line

  require views.agree(), at < views.indexes.size
  require views.row.is_right(line.catalog, views.book, views.candidates, views.ties, at, cell)

  claim line.is_right_among(views.linked, views.indexes[at], cell)
  prove every id: Id {
    solver.fits(at, id, views.candidates, views.ties)
      == line.fits(views.linked, views.indexes[at], id)
  } by {
    same_records_fit(views, at, id)
  }

  unfold views.row.is_right(line.catalog, views.book, views.candidates, views.ties, at, cell)
  prove every meant: Meaning {
    if cell is :key(key) and line.can_mean(views.linked, meant) {
      meant.of(views.indexes[at]) == line.record(views.indexes[at], key)
        or line.rules_out(views.linked, meant)
    }
  } by {
    meaning_is_reading(views, meant)
    same_answers_apply(views, meant, views.reading_of(meant))
  }

  same_hold(views)
  unfold line.is_right_among(views.linked, views.indexes[at], cell)
}

proof fn links_are_kept(views: Views, cells: [Cell], first: Size, second: Size) {
  require views.agree(), keys_keep_ties(views.line.catalog, views.candidates, views.ties, cells)
  require first < cells.size, second < cells.size
  claim views.line.keeps_links(
    views.indexes[first],
    cells[first],
    views.indexes[second],
    cells[second],
  )

  unfold views.same_links()
  unfold views.line.keeps_links(
    views.indexes[first],
    cells[first],
    views.indexes[second],
    cells[second],
  )
}

proof fn choice_is_fair(views: Views, progress: Progress, asked: Size, topic: Topic) {
  spec line = views.line
  spec fitting = progress.fitting

  require views.agree(), views.reaches(progress)
  require views.row.may_ask(line.catalog, views.book, progress, asked, topic)

  claim asked < views.indexes.size
    and line.is_fair_choice(views.linked, views.indexes[asked], topic)
  unfold views.row.gives_topic(line.catalog, fitting, asked, topic)
  spec column = views.indexes[asked]
  prove every at, fact in topic.facts { (fact.heading == topic.asked) == (at == asked) } by {
    prove line.is_named(views.linked, views.indexes[at]) and line.is_named(views.linked, column)
  }

  prove every key: Text { topic.offers(key) == topic.facts[asked].keys.has(key) }
  prove every id in fitting[asked] { line.fits(views.linked, column, id) } by {
    same_records_fit(views, asked, id)
  }

  prove every id in fitting[asked] {
    line.catalog.key_of(id) is some(key) and topic.offers(key) and line.record(column, key) == id
  }

  spec ids = fitting[asked].keys()
  if ids.size > 1 {
    prove ids[0] != ids[1] and fitting[asked].has(ids[0]) and fitting[asked].has(ids[1])
  } else {
    same_overruling(views, progress, asked)
  }

  same_unanswered(views, progress, asked, topic)
  prove every meant: Meaning {
    if line.can_mean(views.linked, meant) {
      line.matches(views.linked, meant, column, topic, :by_choices)
        or line.rules_out(views.linked, meant)
    }
  } by {
    spec reading = views.reading_of(meant)
    meaning_is_reading(views, meant)
    same_answers_apply(views, meant, reading)
    if is_within(reading, fitting) { same_topic(views, meant, reading, fitting, asked, topic) }
  }

  unfold line.is_fair_choice(views.linked, column, topic)
}

spec fn Views.new(
  line: Line,
  group: Group,
  row: Row,
  book: AnswerBook,
  candidates: [Candidates],
  ties: [Tie],
) -> Views {
  linked = group.columns.map(placed => placed.index)
  indexes = row.named.map(cell => linked.get(cell.member) else 0)
  Views { line, row, book, linked, indexes, candidates, ties }
}

proof fn views_agree(
  line: Line,
  group: Group,
  texts: GroupTexts,
  row: Row,
  book: AnswerBook,
  candidates: [Candidates],
  ties: [Tie],
) {
  spec views = Views.new(line, group, row, book, candidates, ties)

  require is_part_of(line, group, book, texts), row.is_from(line.catalog, group, texts)
  require row.has_candidates(line.catalog, candidates),
    are_ties_among(ties, group.ties, row.named.map(cell => cell.member))

  claim views.agree() and line.is_closed(views.linked)
  names_agree(views, group, texts)
  context_agrees(views, group, texts)
  links_agree(views, group, row.named.map(cell => cell.member))
}

proof fn names_agree(views: Views, group: Group, texts: GroupTexts) {
  spec line = views.line

  require views.linked == group.columns.map(placed => placed.index)
  require views.indexes == views.row.named.map(cell => views.linked.get(cell.member) else 0)
  require group.follows(line.layout, line.catalog, line.header),
    views.row.is_from(line.catalog, group, texts)
  require every member, placed in group.columns {
    member < texts.own.size and line.name_under(placed.column.heading) == fold(texts.own[member])
  }

  claim views.same_names() and views.same_order()
  claim every member, index in views.linked { views.linked.find(index) == member }

  prove every member, placed in group.columns {
    line.name(placed.index)
      == if group.blanks.has(line.catalog, placed.column.collection, fold(texts.own[member])) {
        ""
      } else {
        fold(texts.own[member])
      }
  } by {
    unfold group.blanks.is_of(line.layout.blank_words)
    unfold line.has_blank_word(placed.column)
  }

  prove every member, placed in group.columns { views.linked.find(placed.index) == member }
}

proof fn context_agrees(views: Views, group: Group, texts: GroupTexts) {
  spec line = views.line

  require views.linked == group.columns.map(placed => placed.index)
  require is_part_of(line, group, views.book, texts), views.row.is_from(line.catalog, group, texts)

  claim views.same_context()
}

proof fn links_agree(views: Views, group: Group, members: [Size]) {
  spec line = views.line

  require views.linked == group.columns.map(placed => placed.index),
    views.indexes.size == members.size
  require every member, index in views.linked { views.linked.find(index) == member }
  require every at, member in members { views.linked.get(member) == views.indexes[at] }
  require group.has_its_links(line.layout, line.catalog),
    are_ties_among(views.ties, group.ties, members)

  claim views.same_links() and line.is_closed(views.linked)
}

proof fn issue_is_fair(views: Views, question: Topic?) {
  spec line = views.line

  require views.agree(), line.is_closed(views.linked), views.linked.size <= Size.max_items()
  require views.row.is_fair(line.catalog, views.book, views.candidates, views.ties, question)

  claim line.is_fair(question)
  if question is some(topic) {
    prove every progress: Progress, asked: Size {
      if views.reaches(progress)
          and views.row.may_ask(line.catalog, views.book, progress, asked, topic) {
        any column in views.linked { line.is_fair_choice(views.linked, column, topic) }
      }
    } by {
      choice_is_fair(views, progress, asked, topic)
      prove line.is_named(views.linked, views.indexes[asked])
    }
  } else {
    prove every meant: Meaning { not line.can_mean(views.linked, meant) } by {
      meaning_is_reading(views, meant)
    }
  }
}

proof fn cells_are_right(views: Views, named: [Cell], cells: [Cell]) {
  spec line = views.line

  require views.agree(), line.is_closed(views.linked), views.linked.size <= Size.max_items()
  require keys_keep_ties(line.catalog, views.candidates, views.ties, named)
  require every at, cell in named {
    views.row.is_right(line.catalog, views.book, views.candidates, views.ties, at, cell)
  }

  require cells.size == views.linked.size
  require every member, index in views.linked {
    cells[member] == if views.indexes.find(index) is some(at) { named[at] } else { Cell.blank }
  }

  claim line.are_right(views.linked, cells)
  prove every member, index in views.linked { line.is_right(index, cells[member]) } by {
    if views.indexes.find(index) is some(at) { cell_is_right(views, at, named[at]) }
  }

  prove every a, first in views.linked {
    every b, second in views.linked { line.keeps_links(first, cells[a], second, cells[b]) }
  } by {
    if views.indexes.find(first) is some(source) and views.indexes.find(second) is some(target) {
      links_are_kept(views, named, source, target)
    }
  }
}

proof fn outcome_is_right(
  line: Line,
  group: Group,
  texts: GroupTexts,
  row: Row,
  book: AnswerBook,
  candidates: [Candidates],
  ties: [Tie],
  named: [Cell],
  outcome: Outcome,
) {
  spec members = row.named.map(cell => cell.member)

  require is_part_of(line, group, book, texts), row.is_from(line.catalog, group, texts)
  require row.has_candidates(line.catalog, candidates), are_ties_among(ties, group.ties, members)
  require keys_keep_ties(line.catalog, candidates, ties, named)
  require every at, cell in named { row.is_right(line.catalog, book, candidates, ties, at, cell) }
  require every issue in outcome.issues {
    row.is_fair(line.catalog, book, candidates, ties, issue.topic())
  }

  require outcome.cells.size == group.columns.size
  require every member, cell in outcome.cells {
    cell == if members.find(member) is some(at) { named[at] } else { Cell.blank }
  }

  claim outcome.is_right(line, group)
  spec views = Views.new(line, group, row, book, candidates, ties)
  views_agree(line, group, texts, row, book, candidates, ties)
  prove every member, index in views.linked { views.indexes.find(index) == members.find(member) }
  cells_are_right(views, named, outcome.cells)
  prove every issue in outcome.issues { line.is_fair(issue.topic()) } by {
    issue_is_fair(views, issue.topic())
  }
}

proof fn no_reading_is_wrong(
  catalog: Catalog,
  group: Group,
  cells: [Text],
  texts: GroupTexts,
  row: Row,
  candidates: [Candidates],
  ties: [Tie],
) {
  require texts.own.size == group.columns.size, row.is_from(catalog, group, texts)
  require every member, placed in group.columns {
    placed.place < cells.size and texts.own[member] == cells[placed.place]
  }

  require row.has_candidates(catalog, candidates),
    are_ties_among(ties, group.ties, row.named.map(cell => cell.member))
  require every reading: List<Id> { not solver.is_reading(reading, candidates, ties) }

  claim is_wrong(catalog, group, cells)
  prove every line: Line {
    if is_like(line, catalog, group, cells) {
      line.is_wrong(group.columns.map(placed => placed.index))
    }
  } by {
    spec views = Views.new(line, group, row, AnswerBook.empty(), candidates, ties)
    names_agree(views, group, texts)
    links_agree(views, group, row.named.map(cell => cell.member))
    prove every meant: Meaning { not line.can_mean(views.linked, meant) } by {
      meaning_is_reading(views, meant)
    }
  }
}
