// Corrects large sheets by their suggestions, checks the results, and prints how long each step
// took.
import byname { Catalog, Column, Correction, Layout, Link }
import json

const person_count = 200_000
const row_count = 500_000
const wrong_count = 3_000
const team_count = 10

// Each name is within two edits of over a thousand others.
fn name(person: Int) -> Text { "Person {100_000 + person}" }

fn staff(teams: Int) -> Catalog {
  var catalog = Catalog.new()
  for collection in ["person", "team"] { catalog.add_collection(collection) }
  catalog.add_relation("works in", from: "person", to: "team")
  for team in 0..teams { catalog.add_record("team", "{team}", "Team {team}") }
  for person in 0..person_count {
    catalog.add_record("person", "{person}", name(person))
    catalog.relate("works in", "{person}", "{person % teams}")
  }

  catalog
}

const header: List<Text> = ["Person", "Team"]

const layout = Layout {
  columns: [
    Column { heading: "Person", collection: "person" },
    Column { heading: "Team", collection: "team" },
  ],
  links: [Link { from: "Person", relation: "works in", to: "Team" }],
}

fn right_row(person: Int) -> List<Text> { [name(person), "Team {person % team_count}"] }

fn misspelled_row(person: Int) -> List<Text> {
  [name(person).replace("Person", "Preson"), "Team {person % team_count}"]
}

fn conflicting_row(person: Int) -> List<Text> { [name(person), "Team {(person + 1) % team_count}"] }

fn timed<T: Owned, E>(title: Str, step: fn() -> T fails E) -> T fails E {
  start = Clock.monotonic()
  value = step()
  Console.print("  {title}: {(Clock.monotonic() - start).ms()} ms")
  value
}

fn check(holds: Bool, what: Str) {
  if not holds { panic("expected {what}") }
}

// The rows go through this many people again and again, and the first few are always wrong.
fn correct_sheet(title: Str, catalog: Catalog, people: Int, wrong_row: fn(Int) -> List<Text>) {
  Console.print(title)
  meant = List.filled_by(row_count, row => right_row(row % people))
  typed = List.filled_by(row_count, row => {
    if row % people < wrong_count { wrong_row(row % people) } else { meant[row] }
  })

  questions = byname.resolve(catalog, layout, header, typed).questions
  check(questions.size == wrong_count, "a question for each person who's wrong")

  var corrector = byname.corrector_for(catalog, layout, header, typed, [])
  firsts = timed("suggesting", () => questions.map(question => corrector.suggestions(question)[0]))
  saved =
    json.encode(List.filled_by(wrong_count, at => corrector.accept(questions[at], firsts[at])))
  corrections = json.decode<List<Correction>>(saved)

  corrected =
    timed("corrected", () => byname.resolve(catalog, layout, header, typed, [], corrections))
  retyped = timed("retyped", () => byname.resolve(catalog, layout, header, meant))
  check(corrected.rows == retyped.rows and corrected.questions == [], "the keys that were meant")
  check(
    corrected.corrected.size == questions.sum(question => question.rows.size),
    "each wrong cell to be listed",
  )
}

// Each row's person is in the wrong team, and its approver is in the right one.
fn own_approvers(title: Str, catalog: Catalog, rows: [List<Text>], conflicts: Int) {
  Console.print(title)
  var approved = copy layout
  approved.columns.push(Column { heading: "Approver", collection: "person" })
  approved.links.push(Link { from: "Approver", relation: "works in", to: "Team" })
  headings = approved.columns.map(column => column.heading)

  questions = byname.resolve(catalog, approved, headings, rows).questions
  check(questions.size == conflicts, "{conflicts} conflicts")

  start = Clock.monotonic()
  var corrector = byname.corrector_for(catalog, approved, headings, rows, [])
  offered = timed("suggesting", () => questions.map(question => corrector.suggestions(question)))
  check(Clock.monotonic() - start < 30s, "suggestions in a few seconds")
  check(offered.all(each => each.is_empty()), "no suggestions")
}

fn main() {
  catalog = staff(team_count)
  correct_sheet("some rows misspelled", catalog, person_count, misspelled_row)
  correct_sheet("every row misspelled", catalog, wrong_count, misspelled_row)
  correct_sheet("every row in conflict", catalog, wrong_count, conflicting_row)

  one_person = List<List<Text>>.filled_by(10_000, row => [name(0), "Team 1", name(2 * row + 1)])
  own_approvers("one conflict, with many approvers", staff(2), one_person, conflicts: 1)

  many_people = List.filled_by(25_000, row => conflicting_row(row) + [name(100_001 + row)])
  own_approvers("an approver for each conflict", catalog, many_people, conflicts: 25_000)
}
