// A person's answers, each bound to the context in which it was given.
import json { Json }

// An ambiguous name with all of its relevant context. `asked` is the heading of its column.
// `plain` has a heading and a folded text for each cell of its group's `Context`.
internal data Topic { asked: Text, facts: List<Fact>, plain: List<(Text, Text)> }

// What's known of a cell that isn't blank. Once it's settled its spelling no longer matters, so
// "IL" and "Illinois" are the same context. Until then, its name and the keys that fit both do.
internal data Fact { heading: Text, collection: Text, open_name: Text?, keys: List<Text> }

internal fn Topic.offers(self, key: Str) -> Bool {
  @facts.any(fact => fact.heading == @asked and fact.keys.has(key))
}

// It holds keys and not positions, so it can be saved and used with a catalog that's loaded later.
pub type Answer { topic: Topic, pub readonly key: Text }
  where topic.offers(key), "isn't one of the choices"

pub Answer is Json
Answer is Equal

internal spec fn Answer.is_about(self, topic: Topic) -> Bool { @topic == topic }

// The key isn't one of the records that fit, so it could break a relation.
pub data NotAChoice { key: Text }

NotAChoice is Shown {
  fn text(self) -> Text { "\"{@key}\" isn't one of the question's choices" }
}

internal fn Topic.answer(self, key: Str) -> Answer fails NotAChoice {
  if not @offers(key) { fail NotAChoice { key } }
  Answer { topic: self, key }
}

pub type AnswerBook { keys: Map<Topic, Text> }

// If a question was answered more than once, the last answer counts.
pub fn AnswerBook.new(answers: [Answer]) -> AnswerBook {
  claim result.is_of(answers)
  claim every at, answer in answers {
    result.key_for(answer.topic) == answer.key
      or any later in at + 1..answers.size { answers[later].topic == answer.topic }
  }

  var keys = Map<Topic, Text>()
  for answer in answers { keys[answer.topic] = answer.key }
  AnswerBook { keys }
}

// No answer is lost, and a key is only ever found under the very topic that it was given for.
internal spec fn AnswerBook.is_of(self, answers: [Answer]) -> Bool {
  (every answer in answers { @key_for(answer.topic) is not none }) and every topic: Topic {
    if @key_for(topic) is some(key) {
      any answer in answers { answer.topic == topic and answer.key == key }
    }
  }
}

internal fn AnswerBook.key_for(self, topic: Topic) -> Str? {
  from self

  try @keys.get(topic)
}
