// What `resolve` promises, in terms of just its own arguments. Only claims use this module. It
// knows nothing of groups, ties or the solver, so that a slip in those can't change what's claimed.
import ./answers { Answer, Fact, Topic }
import ./catalog { Catalog }
import ./corrections { Correction }
import ./layout { Column, Layout, place_called }
import ./names { fold }
import ./pairs { Id }
import ./questions { Question }
import ./retyping { Corrected }
import ./rows { Cell }

// One row of a sheet, with all else that `resolve` was given. A column is a position in the layout.
pub data Line {
  catalog: Catalog,
  layout: Layout,
  header: List<Text>,
  answers: List<Answer>,
  texts: List<Text>,
}

// The line at this row, once the listed cells have been retyped.
pub spec fn Line.retyped(self, row: Int, corrected: [Corrected]) -> Line {
  Line { ..self, texts: retyped_texts(@header, row, @texts, corrected) }
}

internal spec fn retyped_texts(
  header: [Text],
  row: Int,
  texts: List<Text>,
  corrected: [Corrected],
) -> List<Text> {
  opaque
  List.filled_by(texts.size, place => {
    corrected.first_where(cell => is_at(cell, header, row, place))?.text else texts[place]
  })
}

internal spec fn is_at(cell: Corrected, header: [Text], row: Int, place: Int) -> Bool {
  cell.row == row and place_called(header, cell.heading) == place
}

// The cell has what was typed in one of the layout's columns, and the text of a correction that may
// be used there.
pub spec fn Line.may_list(self, cell: Corrected, given: [Correction]) -> Bool {
  opaque
  @layout.column_called(cell.heading) is some(index)
    and place_called(@header, cell.heading) is some(place)
    and @texts.get(place) == cell.typed
    and any correction in given {
      correction.text == cell.text and any linked: List<Size> {
        linked.has(index) and @is_wrong(linked) and @is_covered(linked, cell.heading, correction)
      }
    }
}

// These linked cells can't all be right.
internal spec fn Line.is_wrong(self, linked: [Size]) -> Bool {
  opaque
  @is_closed(linked) and every meant: Meaning { not @can_mean(linked, meant) }
}

// The correction was made for this heading, in a row that had the same names in every linked cell
// and each of their `context` cells.
internal spec fn Line.is_covered(
  self,
  linked: [Size],
  corrected: Str,
  correction: Correction,
) -> Bool {
  opaque
  any covered in correction.covers {
    covered.heading == fold(corrected)
      and any saved in covered.rows { @is_typed_like(linked, covered.headings, saved) }
  }
}

internal spec fn Line.is_typed_like(self, linked: [Size], headings: [Text], saved: [Text]) -> Bool {
  opaque
  every index in linked {
    @layout.columns.get(index) is some(column)
      and @has_saved(column.heading, headings, saved)
      and every heading in column.context { @has_saved(heading, headings, saved) }
  }
}

internal spec fn Line.has_saved(self, heading: Str, headings: [Text], saved: [Text]) -> Bool {
  any at, each in headings {
    each == fold(heading) and saved.get(at) == @name_under(heading)
  }
}

// The records that a row's author might have had in mind.
internal spec data Meaning { columns: List<Size>, ids: List<Id> }

internal spec fn Meaning.of(self, column: Size) -> Id? { @ids.get(try @columns.find(column)) }

// There's a cell for each of these columns. Each is right, and any two keep their links.
internal spec fn Line.are_right(self, columns: [Size], cells: [Cell]) -> Bool {
  cells.size == columns.size and every a, first in columns {
    @is_right(first, cells[a])
      and every b, second in columns { @keeps_links(first, cells[a], second, cells[b]) }
  }
}

// A cell is blank just if it has no name. A key's record fits the row, and any other that fits was
// ruled out by an answer. A name is only left open if no record fits, or several do, or it or a
// linked name would overrule an answer.
pub spec fn Line.is_right(self, column: Size, cell: Cell) -> Bool {
  opaque
  any linked: List<Size> {
    @is_closed(linked) and linked.has(column) and @is_right_among(linked, column, cell)
  }
}

internal spec fn Line.is_right_among(self, linked: [Size], column: Size, cell: Cell) -> Bool {
  opaque
  (cell is :blank) == @name(column).is_empty() and match cell {
    :blank => true
    :key(key) => @record(column, key) is some(id)
      and @fits(linked, column, id)
      and every meant: Meaning {
        if @can_mean(linked, meant) { meant.of(column) == id or @rules_out(linked, meant) }
      }
    :open => @is_held(linked) or every id: Id {
      if @fits(linked, column, id) {
        any other: Id { other != id and @fits(linked, column, other) }
      }
    }
  }
}

// The whole of the cell's text is blank, or matches a blank word.
pub spec fn Line.may_be_blank(self, index: Size) -> Bool {
  opaque
  column = @layout.columns.get(index) else return false
  text = @name_under(column.heading)
  text.is_empty() or any word in @layout.blank_words { fold(word) == text }
}

// The cell has some text, which is a name or alias in its column's collection.
pub spec fn Line.names_a_record(self, index: Size) -> Bool {
  opaque
  column = @layout.columns.get(index) else return false
  text = @name_under(column.heading)
  not text.is_empty() and any id: Id { @catalog.goes_by(column.collection, id, text) }
}

pub proof fn blank_is_allowed(line: Line, column: Size) {
  require column < line.layout.columns.size, line.is_right(column, Cell.blank)
  claim line.may_be_blank(column) and not line.names_a_record(column)
}

pub spec fn Line.keeps_all_links(self, cells: [Cell]) -> Bool {
  cells.size == @layout.columns.size and every a, first in cells {
    every b, second in cells { @keeps_links(a, first, b, second) }
  }
}

// If both cells are keys, every link from the first column to the second holds between them.
internal spec fn Line.keeps_links(
  self,
  first: Size,
  first_cell: Cell,
  second: Size,
  second_cell: Cell,
) -> Bool {
  opaque
  every link in @layout.links {
    if @layout.joins(link, first, second)
        and first_cell is :key(from_key)
        and second_cell is :key(to_key) {
      @record(first, from_key) is some(source)
        and @record(second, to_key) is some(target)
        and link.holds(@catalog, source, target)
    }
  }
}

pub spec fn Line.belongs_in(self, question: Question) -> Bool { @is_fair(question.issue.topic()) }

// The row belongs in a question with this topic. An unknown name or a conflict has no topic, and is
// only reported if some of the row's linked cells can't mean anything.
internal spec fn Line.is_fair(self, question: Topic?) -> Bool {
  opaque
  any linked: List<Size> {
    @is_closed(linked)
      and if question is some(topic) {
        any column in linked { @is_fair_choice(linked, column, topic) }
      } else {
        every meant: Meaning { not @can_mean(linked, meant) }
      }
  }
}

// The question has no answer that still counts, and each of its choices fits. It has several, or
// one that would overrule an answer. Whatever the row can still mean, the question has that
// context, and so it offers that record.
internal spec fn Line.is_fair_choice(self, linked: [Size], column: Size, topic: Topic) -> Bool {
  opaque
  @is_unanswered(linked, column, topic)
    and (every key: Text {
      if topic.offers(key) {
        @record(column, key) is some(id) and @fits(linked, column, id)
      }
    })
    and (any one: Text {
      topic.offers(one)
        and (@overrules(linked, column, one)
          or any another: Text { one != another and topic.offers(another) })
    })
    and every meant: Meaning {
      if @can_mean(linked, meant) {
        @matches(linked, meant, column, topic, :by_choices) or @rules_out(linked, meant)
      }
    }
}

// Each answer to this question is followed by one about the same name, to another question.
internal spec fn Line.is_unanswered(self, linked: [Size], column: Size, topic: Topic) -> Bool {
  opaque
  every at, answer in @answers {
    answer.topic != topic or any later in at + 1..@answers.size {
      @answers[later].topic != topic and @is_about(linked, column, @answers[later].topic)
    }
  }
}

internal spec fn Line.is_held(self, linked: [Size]) -> Bool {
  opaque
  any column: Size, key: Text { @overrules(linked, column, key) }
}

// An answer about this name chose another key, but in its context just this one fits.
internal spec fn Line.overrules(self, linked: [Size], column: Size, key: Text) -> Bool {
  opaque
  any answer in @answers {
    answer.key != key and @is_about(linked, column, answer.topic) and every meant: Meaning {
      if @can_mean(linked, meant) and @matches(linked, meant, column, answer.topic, :by_name) {
        @key(meant, column) == key
      }
    }
  }
}

// An answer to this topic is about the name. The row can mean something that has its context, and
// all else is ruled out.
internal spec fn Line.is_about(self, linked: [Size], column: Size, topic: Topic) -> Bool {
  opaque
  (any meant: Meaning {
    @can_mean(linked, meant) and @matches(linked, meant, column, topic, :by_name)
  })
    and every meant: Meaning {
      if @can_mean(linked, meant) {
        @matches(linked, meant, column, topic, :by_name) or @rules_out(linked, meant)
      }
    }
}

// No link joins one of these columns to a column that's left out.
internal spec fn Line.is_closed(self, linked: [Size]) -> Bool {
  opaque
  every link in @layout.links {
    every source: Size, target: Size {
      if @layout.joins(link, source, target) { linked.has(source) == linked.has(target) }
    }
  }
}

internal spec fn Line.fits(self, linked: [Size], column: Size, id: Id) -> Bool {
  any meant: Meaning { @can_mean(linked, meant) and meant.of(column) == id }
}

// Each of these cells that isn't blank has a record of that name, and every link between them
// holds.
internal spec fn Line.can_mean(self, linked: [Size], meant: Meaning) -> Bool {
  opaque
  (every column: Size {
    if @is_named(linked, column) { meant.of(column) is some(id) and @is_candidate(column, id) }
  })
    and every link in @layout.links {
      every first: Size, second: Size {
        if @layout.joins(link, first, second)
            and @is_named(linked, first)
            and @is_named(linked, second) {
          meant.of(first) is some(source)
            and meant.of(second) is some(target)
            and link.holds(@catalog, source, target)
        }
      }
    }
}

// A person was asked about one of these names, in this very context, and chose another record.
internal spec fn Line.rules_out(self, linked: [Size], meant: Meaning) -> Bool {
  opaque
  any answer in @answers {
    any column: Size {
      @matches(linked, meant, column, answer.topic, :by_choices)
        and @key(meant, column) != answer.key
    }
  }
}

// How closely a linked cell has to match what a topic says of it.
internal type Match =
  // It's there as this same record, or as this same name with the record among its choices. An
  // answer needs this to rule a record out.
  | by_choices
  // It was settled as this same record, or was open with this same name, whichever records fitted.
  // An answer needs just this to be about a name.
  | by_name

spec fn Match.allows(self, fact: Fact, name: Text, meant_key: Text?) -> Bool {
  match self {
    :by_choices => meant_key is some(key)
      and fact.keys.has(key)
      and (fact.keys.size == 1 or fact.open_name == name)
    :by_name => if fact.open_name is some(open) {
      open == name
    } else {
      fact.keys.size == 1 and meant_key == fact.keys[0]
    }
  }
}

// The topic asks about this column's name, as it's spelled here. It agrees with the row on every
// linked cell and every `context` cell, even on which of them are blank.
internal spec fn Line.matches(
  self,
  linked: [Size],
  meant: Meaning,
  asked: Size,
  topic: Topic,
  how: Match,
) -> Bool {
  opaque
  linked.has(asked) and @asks_about(topic, asked) and every index in linked {
    @layout.columns.get(index) is some(column)
      and matches_cell(topic, column, @name(index), @key(meant, index), how)
      and @has_context(topic, column)
  }
}

internal spec fn Line.asks_about(self, topic: Topic, asked: Size) -> Bool {
  opaque
  @layout.columns.get(asked) is some(column)
    and fold(column.heading) == fold(topic.asked)
    and any fact in topic.facts {
      fold(fact.heading) == fold(topic.asked) and fact.open_name == @name(asked)
    }
}

internal spec fn matches_cell(
  topic: Topic,
  column: Column,
  name: Text,
  meant_key: Text?,
  how: Match,
) -> Bool {
  opaque
  (name.is_empty() or any fact in topic.facts { fold(fact.heading) == fold(column.heading) })
    and every fact in topic.facts {
      if fold(fact.heading) == fold(column.heading) {
        not name.is_empty()
          and fact.collection == column.collection
          and how.allows(fact, name, meant_key)
      }
    }
}

internal spec fn Line.has_context(self, topic: Topic, column: Column) -> Bool {
  opaque
  every heading in column.context { has_context_cell(topic, heading, @name_under(heading)) }
}

internal spec fn has_context_cell(topic: Topic, heading: Text, text: Text) -> Bool {
  (text.is_empty() or any cell in topic.context { cell.0 == fold(heading) })
    and every cell in topic.context {
      if cell.0 == fold(heading) { not text.is_empty() and cell.1 == text }
    }
}

// The order and spelling of a topic's headings are no part of its context.
internal proof fn like_topics_agree(
  line: Line,
  linked: [Size],
  meant: Meaning,
  asked: Size,
  one: Topic,
  another: Topic,
) {
  require one.is_like(another)
  claim line.matches(linked, meant, asked, one, :by_choices)
    == line.matches(linked, meant, asked, another, :by_choices)
  claim line.matches(linked, meant, asked, one, :by_name)
    == line.matches(linked, meant, asked, another, :by_name)

  prove every column: Column, name: Text, key: Text? {
    matches_cell(one, column, name, key, :by_name)
      == matches_cell(another, column, name, key, :by_name)
  }
}

internal spec fn Line.is_named(self, linked: [Size], column: Size) -> Bool {
  linked.has(column) and not @name(column).is_empty()
}

internal spec fn Line.is_candidate(self, index: Size, id: Id) -> Bool {
  @layout.columns.get(index) is some(column)
    and @catalog.goes_by(column.collection, id, @name(index))
}

internal spec fn Line.record(self, column: Size, key: Str) -> Id? {
  @catalog.find((try @layout.columns.get(column)).collection, key)
}

internal spec fn Line.key(self, meant: Meaning, column: Size) -> Text? {
  @catalog.key_of(try meant.of(column))
}

// A column has no name if all of its text is a blank word that no record of its collection goes by.
// `context` cells and corrections go by `name_under`, which keeps those words.
internal spec fn Line.name(self, index: Size) -> Text {
  column = @layout.columns.get(index) else return ""
  if @has_blank_word(column) { "" } else { @name_under(column.heading) }
}

internal spec fn Line.has_blank_word(self, column: Column) -> Bool {
  opaque
  text = @name_under(column.heading)
  (any word in @layout.blank_words { fold(word) == text })
    and every id: Id { not @catalog.goes_by(column.collection, id, text) }
}

internal spec fn Line.name_under(self, heading: Str) -> Text {
  if place_called(@header, heading) is some(place) and @texts.get(place) is some(text) {
    fold(text)
  } else {
    ""
  }
}
