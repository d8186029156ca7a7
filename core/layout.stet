// Says what a sheet's columns mean, and checks that against a catalog and a header row.
import ./catalog { Catalog }
import ./names { fold }
import ./pairs { Id }
import ./solver { Tie }

// A sheet may have other columns too, which are ignored.
pub data Layout { columns: List<Column>, links: List<Link> }

// A column whose cells name records of a collection. Several columns may use the same collection.
// `context` has the headings of other columns that a person would go by to tell namesakes apart,
// such as an e-mail address. They rule nothing out, but an answer is only reused where they match.
pub data Column { heading: Text, collection: Text, context: List<Text> = [] }

// Says that in each row, a relation holds from the record in one column to the record in another.
// `then` has further relations to follow, for a link that passes through records which the row
// doesn't name, as from a city through its state to its country.
pub data Link { from: Text, relation: Text, then: List<Text> = [], to: Text }

pub type LayoutError =
  | duplicate_column(Text)
  | unknown_collection(Text)
  | unknown_column(Text)
  | unknown_relation(Text)
  | linked_to_itself(Text)
  | wrong_relation(relation: Text, needs: Text, gets: Text)
  | missing_heading(Text)
  | duplicate_heading(Text)

LayoutError is Shown {
  fn text(self) -> Text {
    match self {
      :duplicate_column(heading) => "the layout has the column \"{heading}\" twice"
      :unknown_collection(name) => "there's no collection called \"{name}\""
      :unknown_column(heading) => "a link uses \"{heading}\", which isn't in the layout"
      :unknown_relation(name) => "there's no relation called \"{name}\""
      :linked_to_itself(heading) => "the column \"{heading}\" is linked to itself"
      :wrong_relation(relation, needs, gets) =>
        "a link gives \"{relation}\" a \"{gets}\" where it needs a \"{needs}\""
      :missing_heading(heading) => "the sheet has no column \"{heading}\""
      :duplicate_heading(heading) => "the sheet has more than one column \"{heading}\""
    }
  }
}

// `index` is the column's position in the layout, and `place` is its position in the sheet.
pub data PlacedColumn { column: Column, index: Size, place: Size }

// Columns that are linked, directly or through others. A tie's ends are positions in `columns`.
// `context` has the place in the sheet of each heading that the columns give as their context.
pub data Group { columns: List<PlacedColumn>, ties: List<Tie>, context: Map<Text, Size> }

// Returns the row's text in each of the group's columns, and then in each column of its context.
pub fn Group.texts(self, row: [Text]) -> List<Str> {
  from row

  var texts = @columns.map(column => row[column.place][..])
  for _, place in @context { texts.push(row[place]) }
  texts
}

// Splits the columns into groups that have no bearing on one another.
pub fn groups_of(layout: Layout, catalog: Catalog, header: [Text]) -> List<Group>
    fails LayoutError {
  var placed = List<PlacedColumn>()
  for index, column in layout.columns {
    if layout.index_of(column.heading) != index { fail :duplicate_column(column.heading) }
    if not catalog.has_collection(column.collection) { fail :unknown_collection(column.collection) }
    placed.push(PlacedColumn { column, index, place: place_of(header, column.heading) })
  }

  ties = layout.links.map(link => layout.tie_for(link, catalog))
  linked_sets(placed.size, ties).map(members => Group {
    columns: members.map(index => placed[index]),
    ties: ties_among(ties, members),
    context: Map.of(members.flat_map(index => layout.columns[index].context), heading => {
      (heading, place_of(header, heading))
    }),
  })
}

internal spec fn Layout.column_called(self, heading: Str) -> Int? {
  @columns.find_where(column => fold(column.heading) == fold(heading))
}

fn Layout.index_of(self, heading: Str) -> Size fails LayoutError {
  claim if succeeds { @column_called(heading) == result and result < @columns.size }

  @columns.find_where(column => fold(column.heading) == fold(heading))
    else fail :unknown_column(heading)
}

fn place_of(header: [Text], heading: Str) -> Size fails LayoutError {
  folded = header.map(each => fold(each))
  place = folded.find(fold(heading)) else fail :missing_heading(heading)
  if folded[place + 1..].has(folded[place]) { fail :duplicate_heading(heading) }
  place
}

fn Layout.tie_for(self, link: Link, catalog: Catalog) -> Tie fails LayoutError {
  claim if succeeds { @is_tie_for(link, catalog, result) }

  source = @index_of(link.from)
  target = @index_of(link.to)
  if source == target { fail :linked_to_itself(link.from) }

  first = catalog.relation(link.relation) else fail :unknown_relation(link.relation)
  check_end(link.relation, first.from, @columns[source].collection)

  var pairs = first.pairs, reached = first.to
  for step, name in link.then {
    invariant every a: Id, b: Id {
      pairs.has(a, b) == catalog.leads(link.relation, link.then[..step], a, b)
    }

    next = catalog.relation(name) else fail :unknown_relation(name)
    check_end(name, next.from, reached)
    pairs = Frozen.of(pairs.then(next.pairs))
    reached = next.to
  }

  check_end(link.then.last() else link.relation, reached, @columns[target].collection)
  Tie { from: source, to: target, pairs }
}

// The tie joins the link's two columns, and has just the pairs that its relations lead between.
spec fn Layout.is_tie_for(self, link: Link, catalog: Catalog, tie: Tie) -> Bool {
  @column_called(link.from) == tie.from
    and @column_called(link.to) == tie.to
    and every source: Id, target: Id {
      tie.pairs.has(source, target) == catalog.leads(link.relation, link.then, source, target)
    }
}

fn check_end(relation: Str, needs: Str, gets: Str) fails LayoutError {
  if needs != gets { fail :wrong_relation(relation, needs, gets) }
}

// Returns the sets of columns that the ties join together, each in the layout's order.
fn linked_sets(column_count: Size, ties: [Tie]) -> List<List<Size>> {
  var labels = List.filled_by(column_count, index => index)
  for tie in ties {
    kept = labels[tie.from]
    merged = labels[tie.to]
    for edit label in labels {
      if label == merged { label = kept }
    }
  }

  List<Size>.filled_by(column_count, index => index).group_by(index => labels[index]).values()
}

// Returns the ties that have both ends among the members, with those ends as positions in
// `members`.
pub fn ties_among(ties: [Tie], members: [Size]) -> List<Tie> {
  claim every tie in ties {
    if members.find(tie.from) is some(source) and members.find(tie.to) is some(target) {
      any kept in result {
        kept.from == source and kept.to == target and identical(kept.pairs, tie.pairs)
      }
    }
  }

  ties.filter_map(tie => {
    Tie { from: try members.find(tie.from), to: try members.find(tie.to), pairs: tie.pairs }
  })
}
