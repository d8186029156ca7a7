// Resolves large sheets against a large catalog, checks every key, and prints how long each took.
import byname { Answer, Catalog, Column, Layout, Link, Report }

const town_count = 20_000
const streets_per_town = 25
const state_count = 50

// Every state has the same town names.
fn town_name(town: Int) -> Text { "Town {town / state_count}" }

// Every town has the same street names.
fn places(name_of: fn(Int) -> Text) -> Catalog {
  var catalog = Catalog.new()
  for name in ["street", "town", "state"] { catalog.add_collection(name) }
  catalog.add_relation("runs through", from: "street", to: "town")
  catalog.add_relation("is in", from: "town", to: "state")
  for state in 0..state_count { catalog.add_record("state", "{state}", "State {state}") }
  for town in 0..town_count {
    catalog.add_record("town", "{town}", name_of(town))
    catalog.add_alias("town", "{town}", "Downtown")
    catalog.relate("is in", "{town}", "{town % state_count}")
    for street in 0..streets_per_town {
      catalog.add_record("street", "{town}/{street}", "Street {street}")
      catalog.relate("runs through", "{town}/{street}", "{town}")
    }
  }

  catalog
}

const header: List<Text> = ["Street", "Town", "State"]

const addresses = Layout {
  columns: [
    Column { heading: "Street", collection: "street" },
    Column { heading: "Town", collection: "town" },
    Column { heading: "State", collection: "state" },
  ],
  links: [
    // This one is slow to follow before the others, since a state has so many streets.
    Link { from: "Street", relation: "runs through", then: ["is in"], to: "State" },
    Link { from: "Street", relation: "runs through", to: "Town" },
    Link { from: "Town", relation: "is in", to: "State" },
  ],
}

fn timed(
  title: Str,
  catalog: Catalog,
  rows: [List<Text>],
  answers: [Answer] = [],
  layout: Layout = addresses,
) -> Report {
  start = Clock.monotonic()
  report = byname.resolve(catalog, layout, header, rows, answers)
  Console.print("{title}: {rows.size} rows in {(Clock.monotonic() - start).ms()} ms")
  report
}

fn check(holds: Bool, what: Str) {
  if not holds { panic("expected {what}") }
}

fn every_address(catalog: Catalog) {
  rows = List<List<Text>>.filled_by(town_count * streets_per_town, row => {
    town = row % town_count
    ["Street {row / town_count}", town_name(town), "State {town % state_count}"]
  })

  report = timed("every address", catalog, rows)
  check(report.questions.is_empty(), "no questions")
  for row in 0..rows.size {
    town = row % town_count
    expected: List<Text?> = ["{town}/{row / town_count}", "{town}", "{town % state_count}"]
    check(report.keys(row) == expected, "the keys of its own address")
  }
}

fn without_states(catalog: Catalog) {
  var rows = List<List<Text>>.filled_by(town_count * streets_per_town, row => {
    ["Street {row / town_count}", town_name(row % town_count), ""]
  })

  report = timed("no states", catalog, rows)
  check(report.questions.size == rows.size / state_count, "a question for each pair of names")
  answers = report.questions.map(question => {
    :ambiguous(found) = question.issue else panic("expected choices")
    check(found.choices.size == state_count, "a choice in each state")
    found.answer(found.choices[0].key)
  })

  answered = timed("answered", catalog, rows, answers)
  check(answered.questions.is_empty(), "no more questions")

  blank_words: List<Text> = ["n/a", "none", "-"]
  for row in 0..rows.size { rows[row][2] = blank_words[row % blank_words.size] }
  worded = timed("blank words", catalog, rows, answers, Layout { ..addresses, blank_words })
  check(worded == answered, "the same report as for empty cells")
}

fn everything_fits(catalog: Catalog) {
  report = timed("everything fits", catalog, [["Street 0", "Downtown", ""]])
  check(
    report.questions[0].issue is :ambiguous(found) and found.choices.size == town_count,
    "a choice in each town",
  )
}

fn slipped_states(catalog: Catalog) {
  rows = List<List<Text>>.filled_by(town_count * streets_per_town, row => {
    ["Street {row / town_count}", "Town {row % town_count}", "State {(row + 1) % state_count}"]
  })

  questions = timed("slipped states", catalog, rows).questions
  check(questions.size == town_count, "a question for each town")
  for question in questions {
    :conflict(cells) = question.issue else panic("expected a conflict")
    check(cells.map(cell => cell.heading) == ["Town", "State"], "Town and State to be blamed")
    check(question.rows.size == streets_per_town, "a row for each of the town's streets")
  }
}

fn zip_codes_for_towns(catalog: Catalog, layout: Layout) {
  rows = List<List<Text>>.filled_by(10_000, row => [
    "Stret 1",
    "{10_000 + row}",
    "State {row % state_count}",
  ])
  questions = byname.resolve(catalog, layout, header, rows).questions
  check(questions.size == 1 + rows.size, "a question for the street, and one for each town")

  start = Clock.monotonic()
  var corrector = byname.corrector_for(catalog, layout, header, rows, [])
  offered = questions.map(question => corrector.suggestions(question))
  taken = Clock.monotonic() - start
  Console.print("zip codes for towns: suggestions in {taken.ms()} ms")

  check(taken < 30s, "suggestions in a few seconds")
  check(
    offered[0].map(each => each.text) == [1, 0, 10, 11, 12].map(street => "Street {street}"),
    "the nearest streets",
  )
  check(offered[0].all(each => each.rows == questions[0].rows), "each to fit every row")
  check(offered[1..].all(each => each.is_empty()), "nothing for the towns")
}

fn main() {
  start = Clock.monotonic()
  catalog = places(town_name)
  Console.print("catalog: {(Clock.monotonic() - start).ms()} ms")
  every_address(catalog)
  without_states(catalog)
  everything_fits(catalog)

  unshared_towns = places(town => "Town {town}")
  slipped_states(unshared_towns)
  zip_codes_for_towns(unshared_towns, addresses)
  zip_codes_for_towns(unshared_towns, Layout { ..addresses, links: addresses.links[1..] })
}
