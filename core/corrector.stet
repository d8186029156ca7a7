// Makes corrections for a sheet's questions.
import ./catalog { Catalog }
import ./corrections { Correction, Covered, Scope }
import ./layout { Column, Group, PlacedColumn }
import ./names { fold }
import ./questions { Issue, Question }
import ./retyping { Sheet }

pub type Corrector { catalog: read Catalog, groups: List<Group>, scopes: List<Scope>, sheet: Sheet }

pub type CorrectionError =
  | needs_an_answer
  | not_a_name(collection: Text, text: Text)
  | not_in_question(row: Size)

CorrectionError is Shown {
  fn text(self) -> Text {
    match self {
      :needs_an_answer => "an ambiguous name takes an answer, and not a correction"
      :not_a_name(collection, text) => "no {collection} is called \"{text}\""
      :not_in_question(row) => "the row at index {row} doesn't have this question"
    }
  }
}

// One of the layout's columns, as a position in `groups` and then in that group's columns.
data Spot { group: Size, member: Size }

pub fn new(
  catalog: Catalog,
  take groups: List<Group>,
  header: [Text],
  take sheet: Sheet,
) -> Corrector {
  from catalog, sheet

  Corrector { catalog, scopes: groups.map(group => Scope.new(group, header)), groups, sheet }
}

// Returns a correction to pass to `resolve`. `text` is a blank, or a name or alias in the column's
// collection. It covers all the question's rows, unless you pick some of them.
pub fn Corrector.correct(
  self,
  question: Question,
  text: Str,
  rows: List<Size>? = none,
) -> Correction fails CorrectionError {
  :unknown(collection, _) = question.issue else fail :needs_an_answer

  if not fold(text).is_empty() and not @catalog.has_name(collection, fold(text)) {
    fail :not_a_name(collection, text)
  }

  listed = Set.of(question.rows)
  var typings = Map<Spot, Set<List<Text>>>()
  for row in rows else question.rows {
    if not listed.has(row) { fail :not_in_question(row) }
    for spot in @spots(question.issue, row) {
      typings.get_or_insert(spot, Set()).add(@scopes[spot.group].names(@sheet.typed[row]))
    }
  }

  corrections.correction(text, typings.map((spot, typed) => Covered {
    heading: fold(@placed(spot).column.heading),
    headings: @scopes[spot.group].headings,
    rows: typed.keys(),
  }))
}

// Returns the cells of a row that an issue is about. It fails for a question from another sheet,
// whose correction would cover cells that nobody was asked about.
fn Corrector.spots(self, issue: Issue, row: Size) -> List<Spot> fails CorrectionError {
  if row >= @sheet.typed.size { fail :not_in_question(row) }

  var spots = List<Spot>()
  for group, each in @groups {
    for member, placed in each.columns {
      if is_about(issue, placed.column, @sheet.text(row, placed.place)) {
        spots.push(Spot { group, member })
      }
    }
  }

  if spots.is_empty() { fail :not_in_question(row) }
  spots
}

fn is_about(issue: Issue, column: Column, text: Str) -> Bool {
  issue is :unknown(collection, name)
    and column.collection == collection
    and fold(text) == fold(name)
}

fn Corrector.placed(self, spot: Spot) -> read PlacedColumn {
  @groups[spot.group].columns[spot.member]
}
