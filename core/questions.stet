// What a person has to be asked, and which rows can be asked about together.
import ./answers { Answer, NotAChoice, Topic }
import ./catalog { Record }
import ./names { fold }

// `rows` has the positions of the rows that are waiting on this issue, in order.
pub data Question { issue: Issue, rows: List<Size> }

pub type Issue =
  // Several records fit, or the only one that does isn't the one that was chosen before. An answer
  // settles it.
  | ambiguous(Ambiguity)
  // No record has this name. A correction settles it, and so does an alias or a new record.
  | unknown(collection: Text, name: Text)
  // The names are known, but these cells can't all be right. A correction settles it, and so does
  // mending the catalog.
  | conflict(List<Typed>)

// A cell as it's spelled in the first of a question's rows.
pub data Typed { heading: Text, text: Text }

// `choices` has the records that fit, in the order of their keys. `context` has the other cells
// that the question depends on, apart from blank ones. If there's just one choice, `earlier_key` is
// the key that was chosen before, for the first of the question's rows.
pub type Ambiguity {
  pub readonly cell: Typed,
  pub readonly choices: List<Record>,
  pub readonly context: List<Typed>,
  pub readonly earlier_key: Text?,
  topic: Topic,
}
  // The choices that a person sees are the ones that they can answer with.
  claim are_choices(@choices, @topic)

internal spec fn are_choices(choices: [Record], topic: Topic) -> Bool {
  every key: Text {
    topic.offers(key) == any choice in choices { choice.key == key }
  }
}

// Returns an answer to pass to `resolve`, which says that the record with this key is meant.
pub fn Ambiguity.answer(self, key: Str) -> Answer fails NotAChoice {
  claim succeeds == any choice in @choices { choice.key == key }
  claim if succeeds { result.key == key and result.topic == @topic }

  @topic.answer(key)
}

internal fn ambiguity(
  take cell: Typed,
  take choices: List<Record>,
  take context: List<Typed>,
  take earlier_key: Text?,
  take topic: Topic,
) -> Ambiguity {
  proved require are_choices(choices, topic)

  Ambiguity { cell, choices, context, earlier_key, topic }
}

internal spec fn Issue.topic(self) -> Topic? {
  if self is :ambiguous(found) { found.topic } else { none }
}

// Issues that have the same subject are one question.
type Subject = ambiguous(Topic) | unknown(Text, Text) | conflict(List<Typed>)

fn Issue.subject(self) -> Subject {
  match self {
    :ambiguous(found) => :ambiguous(found.topic)
    :unknown(collection, name) => :unknown(collection, fold(name))
    :conflict(cells) => :conflict(cells.map(cell => Typed { ..cell, text: fold(cell.text) }))
  }
}

pub type QuestionList { by_subject: Map<Subject, Question> }
  claim every subject, question in @by_subject { question.issue.topic() == subject.topic() }

spec fn Subject.topic(self) -> Topic? {
  if self is :ambiguous(topic) { topic } else { none }
}

// The row is waiting on a question with this topic. An unknown name or a conflict has no topic.
internal spec fn Question.holds_up(self, row: Size, topic: Topic?) -> Bool {
  @issue.topic() == topic and @rows.has(row)
}

internal spec fn QuestionList.holds_up(self, row: Size, topic: Topic?) -> Bool {
  opaque
  any _, question in @by_subject { question.holds_up(row, topic) }
}

pub fn QuestionList.new() -> QuestionList {
  claim every row: Size, topic: Topic? { not result.holds_up(row, topic) }

  QuestionList { by_subject: Map() }
}

pub fn QuestionList.add_all(edit self, issues: [Issue], rows: [Size]) {
  claim every row: Size, topic: Topic? {
    @holds_up(row, topic)
      == ((old self).holds_up(row, topic)
        or rows.has(row) and any issue in issues { issue.topic() == topic })
  }

  for issue in issues { @add(issue, rows) }
}

fn QuestionList.add(edit self, issue: Issue, rows: [Size]) {
  claim every row: Size, topic: Topic? {
    @holds_up(row, topic)
      == ((old self).holds_up(row, topic) or issue.topic() == topic and rows.has(row))
  }

  edit question = @by_subject.get_or_insert_by(issue.subject(), () => Question { issue, rows: [] })

  // An unknown name can turn up in an earlier row of a later column.
  if question.rows.first() is some(first) and rows[0] < first {
    question = Question { issue, rows: rows + question.rows }
  } else {
    question.rows.extend(rows)
  }
}

// Returns the questions, starting with those that hold up the most rows.
pub fn QuestionList.finish(self) -> List<Question> {
  claim every row: Size, topic: Topic? {
    @holds_up(row, topic) == any question in result { question.holds_up(row, topic) }
  }

  var questions = @by_subject.values()
  for edit question in questions {
    question.rows.sort()
    question.rows.dedup()
  }

  questions.sort_by(question => (-question.rows.size, question.rows[0]))
  questions
}

Issue is Shown {
  fn text(self) -> Text {
    match self {
      :ambiguous(found) => {
        name = listed([found.cell])
        context = if found.context.is_empty() { "" } else { ", with {listed(found.context)}" }
        if found.earlier_key is some(key) {
          "{name} was {key} before{context}. Is {found.choices[0].key} meant now?"
        } else {
          "Which {name} is meant{context}?"
        }
      }
      :unknown(collection, name) => "No {collection} is called \"{name}\". Which is meant?"
      :conflict(cells) => "{listed(cells)} don't go together. Which is wrong?"
    }
  }
}

fn listed(cells: [Typed]) -> Text {
  cells.map(cell => "{cell.heading} \"{cell.text}\"").join(" and ")
}
