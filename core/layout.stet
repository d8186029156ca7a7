// Says what a sheet's columns mean, and checks that against a catalog and a header row.
import ./catalog { Catalog }
import ./names { fold }
import ./pairs { Id }

// A sheet may have other columns too, which are ignored. A cell that's just one of the
// `blank_words`, such as "n/a", is read as an empty one, unless it names a record of its column's
// collection. It still counts as its text as `context`.
pub data Layout { columns: List<Column>, links: List<Link>, blank_words: List<Text> = [] }

// A column whose cells name records of a collection. Several columns may use the same collection.
// `context` has the headings of other columns that a person would go by to tell namesakes apart,
// such as an e-mail address. They rule nothing out, but an answer is only reused where they match.
pub data Column { heading: Text, collection: Text, context: List<Text> = [] }

// Says that in each row, a relation holds from the record in one column to the record in another.
// `then` has further relations to follow, for a link that passes through records which the row
// doesn't name, as from a city through its state to its country.
pub data Link { from: Text, relation: Text, then: List<Text> = [], to: Text }

pub type LayoutError =
  | duplicate_column(Text)
  | unknown_collection(Text)
  | unknown_column(Text)
  | unknown_relation(Text)
  | linked_to_itself(Text)
  | wrong_relation(relation: Text, needs: Text, gets: Text)
  | missing_heading(Text)
  | duplicate_heading(Text)

LayoutError is Shown {
  fn text(self) -> Text {
    match self {
      :duplicate_column(heading) => "the layout has the column \"{heading}\" twice"
      :unknown_collection(name) => "there's no collection called \"{name}\""
      :unknown_column(heading) => "a link uses \"{heading}\", which isn't in the layout"
      :unknown_relation(name) => "there's no relation called \"{name}\""
      :linked_to_itself(heading) => "the column \"{heading}\" is linked to itself"
      :wrong_relation(relation, needs, gets) =>
        "a link gives \"{relation}\" a \"{gets}\" where it needs a \"{needs}\""
      :missing_heading(heading) => "the sheet has no column \"{heading}\""
      :duplicate_heading(heading) => "the sheet has more than one column \"{heading}\""
    }
  }
}

// `index` is the column's position in the layout, and `place` is its position in the sheet.
pub data PlacedColumn { column: Column, index: Size, place: Size }

internal fn Layout.placed_columns(self, catalog: Catalog, header: [Text]) -> List<PlacedColumn>
    fails LayoutError {
  claim if succeeds { @is_placed_as(result, header) }

  var placed = List<PlacedColumn>()
  for index, column in @columns {
    if @index_of(column.heading) != index { fail :duplicate_column(column.heading) }
    if not catalog.has_collection(column.collection) { fail :unknown_collection(column.collection) }
    placed.push(PlacedColumn { column, index, place: place_of(header, column.heading) })
  }

  placed
}

internal fn Layout.index_of(self, heading: Str) -> Size fails LayoutError {
  claim if succeeds { @column_called(heading) == result and result < @columns.size }

  @columns.find_where(column => fold(column.heading) == fold(heading))
    else fail :unknown_column(heading)
}

internal fn place_of(header: [Text], heading: Str) -> Size fails LayoutError {
  claim if succeeds { place_called(header, heading) == result }

  folded = header.map(each => fold(each))
  place = folded.find(fold(heading)) else fail :missing_heading(heading)
  if folded[place + 1..].has(folded[place]) { fail :duplicate_heading(heading) }
  place
}

// The rest of this file is for the claims.

internal spec fn Layout.headings(self) -> List<Text> { @columns.map(column => column.heading) }

internal spec fn PlacedColumn.is_from(self, layout: Layout, header: [Text]) -> Bool {
  layout.columns.get(@index) == @column
    and layout.column_called(@column.heading) == @index
    and place_called(header, @column.heading) == @place
}

internal spec fn Layout.is_placed_as(self, placed: [PlacedColumn], header: [Text]) -> Bool {
  placed.size == @columns.size
    and every index, each in placed { each.index == index and each.is_from(self, header) }
}

internal spec fn Layout.joins(self, link: Link, source: Int, target: Int) -> Bool {
  @column_called(link.from) == source and @column_called(link.to) == target
}

internal spec fn Link.holds(self, catalog: Catalog, source: Id, target: Id) -> Bool {
  catalog.leads(@relation, @then, source, target)
}

internal spec fn place_called(header: [Text], heading: Str) -> Int? {
  opaque

  claim if result is some(place) { 0 <= place < header.size }

  header.find_where(each => fold(each) == fold(heading))
}

internal spec fn Layout.column_called(self, heading: Str) -> Int? {
  opaque

  claim if result is some(index) { 0 <= index < @columns.size }

  @columns.find_where(column => fold(column.heading) == fold(heading))
}
