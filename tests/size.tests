// Rows whose names have many candidates or answers. These tests rely on a test's own time limit,
// which work that grows faster than the catalog would be far over.
import byname { Catalog, Column, Layout, Link, Report, Suggestion }
import random
import ./imports { shown_questions }

// Each column has its own collection, in which every record is called "x".
data Namesakes { catalog: Catalog, layout: Layout, counts: List<Size> }

fn Namesakes.new(counts: [Size]) -> Namesakes {
  var catalog = Catalog.new(), columns = List<Column>()
  for column, count in counts {
    columns.push(Column { heading: "{column}", collection: "{column}" })
    catalog.add_collection("{column}")
    for key in 0..count { catalog.add_record("{column}", "{key}", "x") }
  }

  Namesakes { catalog, layout: Layout { columns, links: [] }, counts }
}

// Deals the larger collection's records out among the smaller's, so that each has a partner.
// Returns the relation's name.
fn Namesakes.relate(edit self, source: Int, target: Int, shift: Int = 0) -> Text {
  relation = "{source} to {target} by {shift}"
  @catalog.add_relation(relation, "{source}", "{target}")
  for key in 0..max(@counts[source], @counts[target]) {
    @catalog.relate(relation, "{key % @counts[source]}", "{(key + shift) % @counts[target]}")
  }

  relation
}

fn Namesakes.link(edit self, source: Int, target: Int, shift: Int = 0) {
  relation = @relate(source, target, shift)
  @layout.links.push(Link { from: "{source}", relation, to: "{target}" })
}

// Links the first column to the last through all the other collections, whose columns it drops.
fn Namesakes.link_ends(edit self) {
  last = @counts.size - 1
  steps = List.filled_by(last, at => @relate(at, at + 1))
  @layout = Layout {
    columns: [@layout.columns[0], @layout.columns[last]],
    links: [Link { from: "0", relation: steps[0], then: steps[1..], to: "{last}" }],
  }
}

fn Namesakes.resolve(self) -> Report {
  header = @layout.columns.map(column => column.heading)
  byname.resolve(@catalog, @layout, header, [header.map(_ => Text("x"))])
}

test "two common street names in one country aren't tried against each other" {
  var trip = Namesakes.new([50_000, 50_000, 1])
  trip.link(0, 2)
  trip.link(1, 2)
  expect trip.resolve().questions[0].issue is :ambiguous(found) and found.choices.size == 50_000
}

test "a conflict between two columns is found without trying every choice in the others" {
  var sheet = Namesakes.new([40, 40, 40, 40, 40, 2, 2])
  for person in 0..5 { sheet.link(person, 5) }
  for shift in 0..2 { sheet.link(5, 6, shift) }
  expect shown_questions(sheet.resolve())
    == [`5 "x" and 6 "x" don't go together. Which is wrong? [0]`]
}

test "links that form no ring take no search, whatever their shape" (seed: u32) {
  var rng = random.new(seed)
  counts = List<Size>.filled_by(30, _ => [1, 2, 6, 12][rng.below(4)])
  var sheet = Namesakes.new(counts + [2, 2])
  for column in 0..30 {
    later = rng.between(column + 1, 31)
    match rng.below(5) {
      0 => {}
      1 | 2 => sheet.link(column, later)
      else => sheet.link(later, column)
    }
  }

  sheet.link(30, 31)
  expect sheet.resolve().rows[0].map(cell => cell is :open) == sheet.counts.map(count => count > 1)

  // Each record has a partner at both of these links, so only a search finds that they disagree.
  sheet.link(30, 31, shift: 1)
  expect shown_questions(sheet.resolve())
    .has(`30 "x" and 31 "x" don't go together. Which is wrong? [0]`)
}

test "a link to anyone in the same department doesn't list every pair of colleagues" {
  var staff = Namesakes.new([50_000, 10, 50_000])
  staff.link_ends()
  staff.catalog.add_alias("0", "7", "Ann")
  for key in ["16", "17"] { staff.catalog.add_alias("2", key, "Sam") }

  report = byname.resolve(staff.catalog, staff.layout, ["0", "2"], [["Ann", "Sam"]])
  expect report.keys(0) == ["7", "17"]
}

test "a link's cost follows the size of its relations, however they fan in and out" {
  sizes: List<Size> = [2, 30_000]
  counts = List.filled_by(each(3, 4), _ => sizes[each(0, 1)])
  var sheet = Namesakes.new(counts)
  sheet.link_ends()
  expect sheet.resolve().questions[0].issue is :ambiguous(found)
    and found.choices.size == max(counts[0], counts[counts.size - 1])
}

test "a row doesn't go through all the answers that its name has in other contexts" {
  var before = Namesakes.new([100_000, 50_000]), after = Namesakes.new([50_000, 50_000])
  before.link(0, 1)
  after.link(0, 1)
  for team in 0..50_000 {
    before.catalog.add_alias("1", "{team}", "{team}")
    after.catalog.add_alias("1", "{team}", "{team}")
  }

  rows = List<List<Text>>.filled_by(50_000, team => ["x", "{team}"])
  answers = byname.resolve(before.catalog, before.layout, ["0", "1"], rows).questions
    .map(question => {
      :ambiguous(found) = question.issue else panic("each team has two namesakes")
      found.answer("{50_000 + question.rows[0]}")
    })

  report = byname.resolve(after.catalog, after.layout, ["0", "1"], rows, answers)
  expect report.questions.size == rows.size
}

test "a suggestion doesn't go through all of a name's namesakes" {
  var sheet = Namesakes.new([100_000, 50_000])
  sheet.link(0, 1)
  sheet.catalog.add_alias("1", "7", "Payroll")
  for key in 0..100_000 { sheet.catalog.add_alias("0", "{key}", "Smith") }

  typos = List.filled_by(1296, n => n.to_radix(36, 2)).flat_map(two => ["Smith{two}", "Sm{two}ith"])
  var rows: List<List<Text>> = Set.of(typos).map(typo => [typo, "Payroll"])
  sheet.catalog.add_record("1", "new", "Empty")
  rows.push([rows[0][0], "Empty"])

  var corrector = byname.corrector_for(sheet.catalog, sheet.layout, ["0", "1"], rows, [])
  for question in byname.resolve(sheet.catalog, sheet.layout, ["0", "1"], rows).questions {
    expect corrector.suggestions(question)
      == [Suggestion { text: "Smith", heading: none, rows: question.rows[..1] }]
  }
}

// People, teams and approvers. Ann is in team 0, and there's an "Approver n" in each of teams 1
// and 3.
fn approvals() -> Namesakes {
  var sheet = Namesakes.new([60_000, 4, 20_000])
  sheet.catalog.add_alias("0", "0", "Ann")
  sheet.catalog.add_alias("1", "1", "Payroll")
  for team in ["1", "3"] { sheet.catalog.add_alias("1", team, "Accounts") }
  for key in 1..20_000 by 2 { sheet.catalog.add_alias("2", "{key}", "Approver {key / 4}") }
  sheet
}

fn Namesakes.link_by_team(edit self, source: Int, target: Int) {
  // A shift by the number of teams gives the same pairs under a new name.
  relation = @relate(source, 1, shift: @counts[1])
  then: List<Text> = [@relate(1, target)]
  @layout.links.push(Link { from: "{source}", relation, then, to: "{target}" })
}

type Shape = chain | forward | backward | ring

test "suggestions don't go through a large team again for each row's own approver" {
  var sheet = approvals()
  shape = each(Shape.all)
  if shape is :chain | :ring {
    for column in [0, 2] { sheet.link(column, 1) }
  }

  if shape is :forward | :ring { sheet.link_by_team(0, 2) }
  if shape is :backward { sheet.link_by_team(2, 0) }

  // A ring of names that are all shared needs a search.
  team = if shape is :chain { each("Payroll", "Accounts", "", "Unknown") } else { "Payroll" }
  rows = List<List<Text>>.filled_by(10_000, row => {
    [["y", "Ann"][row % 2], team.replace("Unknown", "Unknown {row}"), "Approver {row / 2}"]
  })

  header: List<Text> = ["0", "1", "2"]
  var corrector = byname.corrector_for(sheet.catalog, sheet.layout, header, rows, [])
  questions = byname.resolve(sheet.catalog, sheet.layout, header, rows).questions
  expect questions.flat_map(question => corrector.suggestions(question))
    == [Suggestion { text: "x", heading: none, rows: List.filled_by(5_000, at => 2 * at) }]
}
