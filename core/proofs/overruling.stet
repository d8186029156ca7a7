// Carries what a Row knows of the answers about its names over to the terms of rules.stet.
part of rows

spec fn Views.reaches(self, progress: Progress) -> Bool {
  @row.reaches(@line.catalog, @book, @candidates, @ties, progress)
}

// The reading has each record that the topic had settled.
spec fn keeps_settled(catalog: Catalog, reading: [Id], topic: Topic) -> Bool {
  reading.size == topic.facts.size
    and every at, fact in topic.facts { keeps_fact(catalog, reading[at], fact) }
}

spec fn keeps_fact(catalog: Catalog, id: Id, fact: Fact) -> Bool {
  fact.open_name is not none or fact.keys.size == 1 and catalog.has_key(id, fact.keys[0])
}

// An answer's settled cells include all the answered ones, so they leave the same readings.
proof fn same_readings_left(
  row: Row,
  catalog: Catalog,
  candidates: [Candidates],
  ties: [Tie],
  progress: Progress,
  asked: Size,
  topic: Topic,
  reading: [Id],
) {
  require progress.follows(candidates, ties), solver.is_reading(reading, candidates, ties)
  require row.is_about(catalog, progress, asked, topic), have_own_keys(catalog, candidates)
  require progress.fitting.size == candidates.size
  require every at, ids in progress.fitting {
    every id in ids { candidates[at].has(id) }
  }

  claim keeps_settled(catalog, reading, topic) == is_within(reading, progress.fitting)

  if keeps_settled(catalog, reading, topic) {
    prove every at in progress.answered { progress.fitting[at].has(reading[at]) }
  }
}

proof fn same_old_topic(
  views: Views,
  progress: Progress,
  asked: Size,
  topic: Topic,
  meant: Meaning,
  reading: [Id],
) {
  spec line = views.line

  require views.same_names(), views.same_context(), views.are_alike(reading, meant)
  require views.row.is_about(line.catalog, progress, asked, topic)

  claim asked < views.indexes.size
    and line.matches(views.linked, meant, views.indexes[asked], topic, :by_name)
      == keeps_settled(line.catalog, reading, topic)
  prove views.linked.has(views.indexes[asked]) and line.asks_about(topic, views.indexes[asked])
  if keeps_settled(line.catalog, reading, topic) {
    prove every index in views.linked {
      rules.matches_cell(
        topic,
        line.layout.columns[index],
        line.name(index),
        line.key(meant, index),
        :by_name,
      )
    } by {
      same_old_cell(views, progress, topic, meant, reading, index, line.layout.columns[index])
    }

    prove every index in views.linked { line.has_context(topic, line.layout.columns[index]) } by {
      same_context_cells(views, topic, index, line.layout.columns[index])
    }
  }
}

proof fn same_old_cell(
  views: Views,
  progress: Progress,
  topic: Topic,
  meant: Meaning,
  reading: [Id],
  index: Size,
  column: Column,
) {
  spec line = views.line

  require views.same_names(), views.are_alike(reading, meant)
  require views.linked.has(index), line.layout.columns.get(index) == column
  require topic.facts.size == views.indexes.size, progress.fitting.size == views.indexes.size
  require every at, cell in views.row.named {
    cell.accepts_fact(
      line.catalog,
      progress.fitting[at],
      progress.answered.has(at),
      topic.facts[at],
    )
  }

  claim rules.matches_cell(topic, column, line.name(index), line.key(meant, index), :by_name)
    == if views.indexes.find(index) is some(own) {
      keeps_fact(line.catalog, reading[own], topic.facts[own])
    } else {
      true
    }

  unfold rules.matches_cell(topic, column, line.name(index), line.key(meant, index), :by_name)
}

proof fn same_meanings_left(
  views: Views,
  progress: Progress,
  asked: Size,
  topic: Topic,
  meant: Meaning,
) {
  spec line = views.line
  spec reading = views.reading_of(meant)

  require views.agree(), views.reaches(progress), line.can_mean(views.linked, meant)
  require asked < views.indexes.size, views.row.is_about(line.catalog, progress, asked, topic)

  claim line.matches(views.linked, meant, views.indexes[asked], topic, :by_name)
    == is_within(reading, progress.fitting)
  meaning_is_reading(views, meant)
  same_old_topic(views, progress, asked, topic, meant, reading)
  same_readings_left(
    views.row, line.catalog, views.candidates, views.ties, progress, asked, topic, reading,
  )
}

proof fn same_about(views: Views, progress: Progress, asked: Size, topic: Topic) {
  spec line = views.line

  require views.agree(), views.reaches(progress), asked < views.indexes.size
  require not progress.fitting[asked].is_empty(),
    views.row.is_about(line.catalog, progress, asked, topic)

  claim line.is_about(views.linked, views.indexes[asked], topic)
  spec column = views.indexes[asked]
  prove every reading: List<Id> {
    if views.is_reading(reading) and is_within(reading, progress.fitting) {
      any meant: Meaning {
        line.can_mean(views.linked, meant)
          and line.matches(views.linked, meant, column, topic, :by_name)
      }
    }
  } by {
    spec meant = Meaning { columns: views.indexes, ids: reading }
    reading_is_meaning(views, reading)
    same_meanings_left(views, progress, asked, topic, meant)
  }

  prove any reading: List<Id> {
    views.is_reading(reading) and is_within(reading, progress.fitting)
  } by {
    prove solver.fits(asked, progress.fitting[asked].keys()[0], progress.fitting, views.ties)
    prove every reading: List<Id> {
      if solver.is_reading(reading, progress.fitting, views.ties) { views.is_reading(reading) }
    }
  }

  prove every meant: Meaning {
    if line.can_mean(views.linked, meant) {
      line.matches(views.linked, meant, column, topic, :by_name)
        or line.rules_out(views.linked, meant)
    }
  } by {
    meaning_is_reading(views, meant)
    same_answers_apply(views, meant, views.reading_of(meant))
  }
}

// The book's answer at this position is about the name, and so is the one that it was made from.
proof fn given_is_about(views: Views, progress: Progress, asked: Size, at: Size) {
  spec line = views.line

  require views.agree(), views.reaches(progress), asked < views.indexes.size
  require not progress.fitting[asked].is_empty(), at < views.book.answers.size
  require views.row.is_about(line.catalog, progress, asked, views.book.answers[at].topic)

  claim at < line.answers.size
    and line.is_about(views.linked, views.indexes[asked], line.answers[at].topic)
  spec column = views.indexes[asked]
  spec topic = views.book.answers[at].topic
  spec given = line.answers[at].topic
  same_about(views, progress, asked, topic)
  prove every meant: Meaning {
    line.matches(views.linked, meant, column, topic, :by_name)
      == line.matches(views.linked, meant, column, given, :by_name)
  } by {
    rules.like_topics_agree(line, views.linked, meant, column, topic, given)
  }
}

// So the book leaves an answer to today's question as it is.
proof fn own_topic_follows_layout(views: Views, fitting: [Candidates], asked: Size, topic: Topic) {
  spec headings = views.line.layout.headings()

  require views.same_names(), views.same_order()
  require views.row.gives_topic(views.line.catalog, fitting, asked, topic)

  claim topic.follows(headings)
  prove every at, cell in views.row.named {
    headings.find(cell.column.heading) == views.indexes[at]
  } by {
    prove views.line.is_named(views.linked, views.indexes[at])
  }
}

proof fn same_unanswered(views: Views, progress: Progress, asked: Size, topic: Topic) {
  spec line = views.line

  require views.agree(), views.reaches(progress), asked < views.indexes.size
  require not progress.fitting[asked].is_empty()
  require views.row.gives_topic(line.catalog, progress.fitting, asked, topic)
  require views.row.is_unanswered(line.catalog, views.book, progress, asked, topic)

  claim line.is_unanswered(views.linked, views.indexes[asked], topic)
  own_topic_follows_layout(views, progress.fitting, asked, topic)
  prove every at, answer in views.book.answers {
    if views.row.is_about(line.catalog, progress, asked, answer.topic) {
      line.is_about(views.linked, views.indexes[asked], line.answers[at].topic)
    }
  } by {
    given_is_about(views, progress, asked, at)
  }
}

proof fn same_overruling(views: Views, progress: Progress, asked: Size) {
  spec line = views.line

  require views.agree(), views.reaches(progress)
  require views.row.overrules(line.catalog, views.book, progress, asked)

  claim asked < views.indexes.size and any id in progress.fitting[asked] {
    line.catalog.key_of(id) is some(key) and line.overrules(views.linked, views.indexes[asked], key)
  }

  spec column = views.indexes[asked]
  spec id = progress.fitting[asked].keys()[0]
  prove progress.fitting[asked].has(id) and views.candidates[asked].has(id)
  spec key = line.catalog.key_of(id) else ""
  prove every at, answer in views.book.answers {
    if answer.key != key and views.row.is_about(line.catalog, progress, asked, answer.topic) {
      line.overrules(views.linked, column, key)
    }
  } by {
    same_answer(views, at)
    given_is_about(views, progress, asked, at)
    spec given = line.answers[at].topic
    prove every meant: Meaning {
      if line.can_mean(views.linked, meant)
          and line.matches(views.linked, meant, column, given, :by_name) {
        line.key(meant, column) == key
      }
    } by {
      meaning_is_reading(views, meant)
      rules.like_topics_agree(line, views.linked, meant, column, answer.topic, given)
      same_meanings_left(views, progress, asked, answer.topic, meant)
    }

    unfold line.overrules(views.linked, column, key)
  }
}

proof fn same_hold(views: Views) {
  spec line = views.line

  require views.agree()

  claim if views.row.is_held(line.catalog, views.book, views.candidates, views.ties) {
    line.is_held(views.linked)
  }

  prove every progress: Progress, asked: Size {
    if views.reaches(progress) and views.row.overrules(line.catalog, views.book, progress, asked) {
      line.is_held(views.linked)
    }
  } by {
    same_overruling(views, progress, asked)
  }
}
