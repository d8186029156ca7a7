// A person's answers, each bound to the context in which it was given.
import json { Json }
import ./context { FoldedContext, tidied }
import ./names { fold, is_same, refold }

// An ambiguous name with all of its relevant context. `asked` is the heading of its column, and
// `facts` follows the layout that it was asked under.
internal data Topic { asked: Text, facts: List<Fact>, context: FoldedContext }

// What's known of a cell that isn't blank. Once it's settled its spelling no longer matters, so
// "IL" and "Illinois" are the same context. Until then, its name and the keys that fit both do.
// The cell that's asked about is open, even if just one key fits.
internal data Fact { heading: Text, collection: Text, open_name: Text?, keys: List<Text> }

// A topic as it's saved, where its context is called `plain`. An old one may hold marks that rows
// no longer keep, and has its context as its layout spelled and listed it.
data SavedTopic { asked: Text, facts: List<Fact>, plain: List<(Text, Text)> }

pub Topic is StandIn {
  fn stand_in(self) -> SavedTopic { SavedTopic { asked: @asked, facts: @facts, plain: @context } }

  fn from_stand_in(take saved: SavedTopic) -> Topic? {
    for edit fact in saved.facts { fact.open_name = fact.open_name.map(name => refold(name)) }
    for edit cell in saved.plain { cell = (fold(cell.0), refold(cell.1)) }
    saved.plain.retain(cell => not cell.1.is_empty())
    Topic { asked: saved.asked, facts: saved.facts, context: tidied(saved.plain) }
  }
}

internal fn Topic.offers(self, key: Str) -> Bool {
  @facts.any(fact => fact.heading == @asked and fact.keys.has(key))
}

// It holds keys and not positions, so it can be saved and used with a catalog that's loaded later.
pub type Answer { internal readonly topic: Topic, pub readonly key: Text }
  where topic.offers(key), "isn't one of the choices"

pub Answer is Json
Answer is Equal

// The key isn't one of the records that fit, so it could break a relation.
pub data NotAChoice { key: Text }

NotAChoice is Shown {
  fn text(self) -> Text { "\"{@key}\" isn't one of the question's choices" }
}

internal fn Topic.answer(self, key: Str) -> Answer fails NotAChoice {
  if not @offers(key) { fail NotAChoice { key } }
  Answer { topic: self, key }
}

// Returns the topic as it would be under a layout that has these headings.
fn Topic.under(self, headings: [Text]) -> Topic {
  claim result.is_like(self)
  claim if @follows(headings) { result == self }

  var facts = @facts.map(fact => Fact { ..fact, heading: spelled_as(headings, fact.heading) })
  spec respelled = facts
  facts.sort_by(fact => fact.position(headings))
  prove if @follows(headings) { facts == @facts } by {
    prove identical(respelled, @facts)
    permutation_sorted(facts, respelled, (a, b) => a.position(headings) < b.position(headings))
  }

  Topic { asked: spelled_as(headings, @asked), facts, context: @context }
}

fn Fact.position(self, headings: [Text]) -> Size { headings.find(@heading) else headings.size }

// A heading that the layout lacks is left as it is, and no row will match it.
fn spelled_as(headings: [Text], heading: Text) -> Text {
  claim fold(result) == fold(heading)

  // Most layouts stay the same, and this saves folding.
  if headings.has(heading) { return heading }
  headings.first_where(each => is_same(each, heading)) else heading
}

// They differ at most in the order and spelling of their headings.
internal spec fn Topic.is_like(self, other: Topic) -> Bool {
  opaque
  fold(@asked) == fold(other.asked)
    and @context == other.context
    and (every fact in @facts {
      any each in other.facts { fact.is_like(each) }
    })
    and every each in other.facts {
      any fact in @facts { fact.is_like(each) }
    }
}

spec fn Fact.is_like(self, other: Fact) -> Bool {
  fold(@heading) == fold(other.heading)
    and @collection == other.collection
    and @open_name == other.open_name
    and @keys == other.keys
}

// Its headings are among these, with the same spelling and order.
internal spec fn Topic.follows(self, headings: [Text]) -> Bool {
  opaque
  headings.has(@asked) and every later, fact in @facts {
    headings.find(fact.heading) is some(high) and every earlier in 0..later {
      headings.find(@facts[earlier].heading) is some(low) and low < high
    }
  }
}

// How one of a row's names stands now. `key` is there if just one record fits, and `is_answered`
// says that an answer has been used for it.
internal data Standing {
  heading: Text,
  collection: Text,
  name: Text,
  key: Text?,
  is_answered: Bool,
}

// All that decides which answers are about a row's names. `contexts` has those that the row
// accepts.
internal data Situation { cells: List<Standing>, contexts: List<FoldedContext> }

// An answer to this topic is about the name, whichever records fitted when it was given.
internal spec fn Topic.is_about(self, now: Situation, asked: Size) -> Bool {
  asked < now.cells.size
    and @asked == now.cells[asked].heading
    and now.contexts.has(@context)
    and @facts.size == now.cells.size
    and @facts[asked].open_name is not none
    and every at, cell in now.cells { @facts[at].is_true_of(cell) }
}

internal spec fn Fact.is_true_of(self, cell: Standing) -> Bool {
  @heading == cell.heading
    and @collection == cell.collection
    and if @open_name is some(name) {
      name == cell.name and not cell.is_answered
    } else {
      @keys.size == 1 and cell.key == @keys[0]
    }
}

// Says which of a topic's cells are open.
type Shape = List<Bool>

fn Topic.shape(self) -> Shape { @facts.map(fact => fact.open_name is not none) }

// Returns the topic without the keys that fitted its open cells.
fn Topic.scope(self) -> Topic {
  facts = @facts.map(fact => if fact.open_name is none { fact } else { Fact { ..fact, keys: [] } })
  Topic { asked: @asked, facts, context: @context }
}

// Returns the scope of all the answers of this shape and `context` that are about a name, if there
// can be any.
fn Situation.scope(self, asked: Size, shape: Shape, context: [(Text, Text)]) -> Topic? {
  proved require asked < @cells.size and any each in @contexts { each == context }
  claim every topic: Topic {
    (topic.is_about(self, asked) and topic.shape() == shape and topic.context == context)
      == (result == topic.scope())
  }

  if shape.size != @cells.size or not shape[asked] { return none }

  var facts = List<Fact>()
  for at, cell in @cells { facts.push(try cell.fact(shape[at])) }
  Topic { asked: @cells[asked].heading, facts, context }
}

fn Standing.fact(self, was_open: Bool) -> Fact? {
  if was_open and @is_answered { return none }
  Fact {
    heading: @heading,
    collection: @collection,
    open_name: if was_open { @name } else { none },
    keys: if was_open { [] } else { [try @key] },
  }
}

// A common name may have thousands of answers, but they come in few shapes, so a row looks up one
// scope for each shape. `shapes` goes by the name that was asked about, and `last` has the position
// of each scope's last answer.
pub type AnswerBook {
  internal readonly answers: List<Answer>,
  shapes: Map<Text, Set<Shape>>,
  last: Map<Topic, Size>,
}
  claim are_indexed(@answers, @shapes, @last)

spec fn are_indexed(
  answers: [Answer],
  shapes: Map<Text, Set<Shape>>,
  last: Map<Topic, Size>,
) -> Bool {
  (every scope, at in last { at < answers.size and answers[at].topic.scope() == scope })
    and every at, answer in answers {
      last.get(answer.topic.scope()) is some(latest)
        and at <= latest
        and every fact in answer.topic.facts {
          if fact.heading == answer.topic.asked and fact.open_name is some(name) {
            shapes.get(name) is some(known) and known.has(answer.topic.shape())
          }
        }
    }
}

// The book has each answer as if it had been given under a layout with these headings.
pub fn AnswerBook.new(answers: [Answer], headings: [Text]) -> AnswerBook {
  claim result.is_of(answers, headings)

  indexed(answers.map(answer => Answer { topic: answer.topic.under(headings), key: answer.key }))
}

fn indexed(take answers: List<Answer>) -> AnswerBook {
  claim result.answers == old answers

  var shapes = Map<Text, Set<Shape>>(), last = Map<Topic, Size>()
  for at, answer in answers {
    invariant are_indexed(answers[..at], shapes, last)

    topic = answer.topic
    last[topic.scope()] = at
    for fact in topic.facts {
      if fact.heading == topic.asked and fact.open_name is some(name) {
        shapes.get_or_insert(name, Set()).add(topic.shape())
      }
    }
  }

  AnswerBook { answers, shapes, last }
}

internal spec fn AnswerBook.empty() -> AnswerBook {
  AnswerBook { answers: [], shapes: Map(), last: Map() }
}

internal spec fn AnswerBook.is_of(self, answers: [Answer], headings: [Text]) -> Bool {
  opaque
  @answers.size == answers.size and every at, given in answers {
    @answers[at].key == given.key
      and @answers[at].topic.is_like(given.topic)
      and if given.topic.follows(headings) { @answers[at].topic == given.topic }
  }
}

internal fn AnswerBook.mentions(self, name: Str) -> Bool { @shapes.has(name) }

// Returns the last of the answers that are about a name.
internal fn AnswerBook.last_about(self, now: Situation, asked: Size) -> read Answer? {
  from self
  proved require asked < now.cells.size
  claim if result is some(answer) {
    any at, each in @answers {
      each == answer
        and each.topic.is_about(now, asked)
        and every later in at + 1..@answers.size { not @answers[later].topic.is_about(now, asked) }
    }
  } else {
    every each in @answers { not each.topic.is_about(now, asked) }
  }

  shapes = try @shapes.get(now.cells[asked].name)
  var latest: Size? = none
  for shape in shapes {
    invariant if latest is some(at) {
      at < @answers.size and @answers[at].topic.is_about(now, asked)
    }

    invariant every at, answer in @answers {
      if answer.topic.is_about(now, asked) and not _rest.has(answer.topic.shape()) {
        latest is some(found) and at <= found
      }
    }

    at = @last_of_shape(now, asked, shape) else continue
    latest = max(at, latest else at)
  }

  @answers[try latest]
}

// Returns the position of the last answer of this shape that's about a name.
fn AnswerBook.last_of_shape(self, now: Situation, asked: Size, shape: Shape) -> Size? {
  proved require asked < now.cells.size
  claim if result is some(at) {
    at < @answers.size and @answers[at].topic.is_about(now, asked)
  }

  claim every at, answer in @answers {
    if answer.topic.is_about(now, asked) and answer.topic.shape() == shape {
      result is some(found) and at <= found
    }
  }

  var latest: Size? = none
  for context in now.contexts {
    scope = now.scope(asked, shape, context) else continue
    at = @last.get(scope) else continue
    latest = max(at, latest else at)
  }

  latest
}
