// Makes corrections for a sheet's questions.
import ./catalog { Catalog }
import ./context { Scope }
import ./corrections { Correction, Covered }
import ./groups { Group }
import ./layout { Column, PlacedColumn }
import ./names { fold, is_same }
import ./pairs { Id }
import ./questions { Issue, Question }
import ./retyping { Sheet }
import ./solver { Candidates }
import ./trials { Outline, Trial }
import ./typos { NameIndex }

part suggestions

pub type Corrector {
  catalog: read Catalog,
  groups: List<Group>,
  scopes: List<Scope>,
  sheet: Sheet,
  // These two go by collection, and are filled in when a suggestion first needs them.
  indexes: Map<Text, NameIndex> = Map(),
  all_ids: Map<Text, Candidates> = Map(),
  // Thousands of conflicts may ask which people are in the same large team. This goes by a trial's
  // group and outline.
  only_records: Map<(Size, Outline), Id?> = Map(),
}

pub type CorrectionError =
  | needs_an_answer
  | needs_a_cell
  | not_blamed(heading: Text)
  | not_a_name(collection: Text, text: Text)
  | not_in_question(row: Size)

CorrectionError is Shown {
  fn text(self) -> Text {
    match self {
      :needs_an_answer => "an ambiguous name takes an answer, and not a correction"
      :needs_a_cell => "a conflict's correction needs the heading of one of its cells"
      :not_blamed(heading) => "the question isn't a conflict that blames \"{heading}\""
      :not_a_name(collection, text) => "no {collection} is called \"{text}\""
      :not_in_question(row) => "the row at index {row} doesn't have this question"
    }
  }
}

// One of the layout's columns, as a position in `groups` and then in that group's columns.
data Spot { group: Size, member: Size }

pub fn new(
  catalog: Catalog,
  take groups: List<Group>,
  header: [Text],
  take sheet: Sheet,
) -> Corrector {
  from catalog, sheet

  scopes = groups.map(group => group.context.for_corrections(group.columns, header))
  Corrector { catalog, groups, scopes, sheet }
}

// Returns a correction to pass to `resolve`. `text` is a blank, or a name or alias in the column's
// collection. For a conflict, `heading` picks one of the blamed cells. It covers all the question's
// rows, unless you pick some of them.
pub fn Corrector.correct(
  self,
  question: Question,
  text: Str,
  heading: Text? = none,
  rows: List<Size>? = none,
) -> Correction fails CorrectionError {
  picked = @picked(question.issue, heading)
  name = fold(text)
  for spot in picked {
    collection = @placed(spot).column.collection
    if not (name.is_empty() or @catalog.has_name(collection, name)) {
      fail :not_a_name(collection, text)
    }
  }

  listed = Set.of(question.rows)
  var typings = Map<Spot, Set<List<Text>>>()
  for row in rows else question.rows {
    if not listed.has(row) { fail :not_in_question(row) }
    for spot in @spots(question.issue, row) {
      if not picked.has(spot) { continue }
      typings.get_or_insert(spot, Set()).add(@scopes[spot.group].names(@sheet.typed[row]))
    }
  }

  corrections.correction(text, typings.map((spot, typed) => Covered {
    heading: fold(@placed(spot).column.heading),
    headings: @scopes[spot.group].headings,
    rows: typed.keys(),
  }))
}

// Returns the columns that a correction may change.
fn Corrector.picked(self, issue: Issue, heading: Text?) -> List<Spot> fails CorrectionError {
  match issue {
    :ambiguous(_) => fail :needs_an_answer
    :unknown(collection, _) => {
      if heading is some(given) { fail :not_blamed(given) }
      @spots_where(placed => placed.column.collection == collection)
    }
    :conflict(cells) => {
      given = heading else fail :needs_a_cell
      cell = cells.first_where(each => is_same(each.heading, given)) else fail :not_blamed(given)
      @spots_where(placed => placed.column.heading == cell.heading)
    }
  }
}

// Returns the cells of a row that an issue finds fault with. It fails for a question from another
// sheet, whose correction would cover cells that nobody was asked about.
fn Corrector.spots(self, issue: Issue, row: Size) -> List<Spot> fails CorrectionError {
  if row >= @sheet.typed.size { fail :not_in_question(row) }

  spots = @spots_where(placed => is_at_fault(issue, placed.column, @sheet.text(row, placed.place)))
  first = spots.first() else fail :not_in_question(row)
  if issue is :conflict(cells) and spots.count(spot => spot.group == first.group) < cells.size {
    fail :not_in_question(row)
  }

  spots
}

fn Corrector.spots_where(self, is_wanted: fn(PlacedColumn) -> Bool) -> List<Spot> {
  var spots = List<Spot>()
  for group, each in @groups {
    for member, placed in each.columns {
      if is_wanted(placed) { spots.push(Spot { group, member }) }
    }
  }

  spots
}

// Says whether the cell has the unknown name, or is one of those that the conflict blames.
fn is_at_fault(issue: Issue, column: Column, text: Str) -> Bool {
  match issue {
    :ambiguous(_) => false
    :unknown(collection, name) => column.collection == collection and is_same(text, name)
    :conflict(cells) =>
      cells.any(cell => cell.heading == column.heading and is_same(text, cell.text))
  }
}

fn Corrector.placed(self, spot: Spot) -> read PlacedColumn {
  @groups[spot.group].columns[spot.member]
}
