// Says which cells of a row count for an answer, and which for a correction.
//
// A group's own cells always count, and so do those that its columns give as their `context`. If
// one of those holds a name that several records share, its text doesn't say which a person went
// by. So that name brings in its own linked cells and their `context` cells, where a shared name
// does the same in turn.
// - An answer goes by just the cells that its own row's names bring in (`for_answers`).
// - A correction goes by all that any name could bring in (`for_corrections`).
import ./catalog { Catalog }
import ./layout { LayoutError, PlacedColumn, place_called, place_of }
import ./names { Blanks, fold }

// Every column that can count for one group, in the order in which a question shows them.
pub data Context { columns: List<ContextColumn> }

pub data ContextColumn {
  heading: Text,
  place: Size,
  // One of the group's columns has it as `context`. If not, it has to be brought in.
  is_given: Bool,
  // It's also one of the group's columns.
  is_own: Bool,
  // This is none if it holds no names, or none that could bring anything in.
  reach: Reach?,
}

// What a shared name in a column of this collection brings in: the places of its linked cells,
// including its own, and of their `context` cells.
pub data Reach { collection: Text, linked: List<Size>, context: List<Size> }

// A row's text in one of the columns. It has the column's position and not its heading, since every
// row's texts are hashed to find those that repeat.
pub data ContextText { column: Size, text: Str }

// Returns the texts that count for a row's answers. `text_at` gives its text at a place.
pub fn Context.for_answers(
  self,
  catalog: Catalog,
  blanks: Blanks,
  text_at: pure fn(Size) -> Str,
) -> List<ContextText> {
  brought_in = @brought_in(catalog, blanks, text_at)
  var texts = List<ContextText>()
  texts.reserve(@columns.size)
  for at, column in @columns {
    if column.is_given or brought_in.has(column.place) {
      texts.push(ContextText { column: at, text: text_at(column.place) })
    }
  }

  texts
}

// Returns the places that a row's shared names bring in.
fn Context.brought_in(
  self,
  catalog: Catalog,
  blanks: Blanks,
  text_at: pure fn(Size) -> Str,
) -> List<Size> {
  var counted = List<Size>(), linked = List<Size>(), pending = List<Size>()
  for column in @columns {
    if column.is_given and not column.is_own and column.reach is not none {
      pending.push(column.place)
    }
  }

  while pending.pop() is some(place) {
    reach = @reach_at(place) else continue
    if linked.has(place) or not is_shared(catalog, reach.collection, text_at(place)) { continue }
    linked.extend(reach.linked)
    counted.push(place)
    counted.extend(reach.context)
    pending.extend(reach.context)
  }

  // A blank word counts as its text in a `context` cell, but not in one that's only linked.
  for place in linked {
    if counted.has(place) { continue }
    reach = @reach_at(place) else panic("a linked column holds names")
    if not blanks.has(catalog, reach.collection, fold(text_at(place))) { counted.push(place) }
  }

  counted
}

fn Context.reach_at(self, place: Size) -> read Reach? {
  (try @columns.first_where(column => column.place == place)).reach
}

fn is_shared(catalog: Catalog, collection: Str, text: Str) -> Bool {
  name = fold(text)
  not name.is_empty() and catalog.named(collection, name).size > 1
}

// The cells that count for one row's answers, and the context that they came from.
pub data RowContext { source: read Context, cells: List<ContextCell> }
pub data ContextCell { heading: Str, text: Str }

pub fn RowContext.new(source: Context, texts: [ContextText]) -> RowContext {
  claim result.is_from(source, texts)

  cells =
    texts.map(each => ContextCell { heading: source.columns[each.column].heading, text: each.text })
  RowContext { source, cells }
}

// A row's context as an answer keeps it. It has a heading and a text for each cell that isn't
// empty, both folded, and is `tidied`.
pub type FoldedContext = List<(Text, Text)>

pub fn RowContext.folded(self) -> FoldedContext {
  claim lists(result, @cells, [])

  tidied(folded_cells(@cells))
}

// Returns each context that an answer about one of the row's `names` may have been given in.
//
// That's usually just today's. But if the context leads back to the group, a shared name among
// these brought them all in. When the chosen record goes, that name may no longer be shared, and
// the answer still has to be about it, or its namesake would get the row unasked.
pub fn RowContext.accepted(self, names: [ContextCell]) -> List<FoldedContext> {
  claim result.has(@folded()) and every each in result { lists(each, @cells, names) }

  now = @folded()
  if not @source.leads_back() { return [now] }
  [tidied(now + folded_cells(names)), now]
}

// Says whether some of the group's own cells can be brought in, by way of another group's
// `context`.
fn Context.leads_back(self) -> Bool {
  @columns.any(column => column.is_own and not column.is_given)
}

fn folded_cells(cells: [ContextCell]) -> List<(Text, Text)> {
  cells.filter_map(cell => {
    text = fold(cell.text)
    if text.is_empty() { none } else { (fold(cell.heading), text) }
  })
}

// Returns each cell once, in an order that doesn't depend on the layout.
internal fn tidied(take cells: List<(Text, Text)>) -> FoldedContext {
  claim every cell: (Text, Text) { result.has(cell) == (old cells).has(cell) }

  cells.sort()
  cells.dedup()
  cells
}

// The cells in which two rows have to match, for a correction in one group to reach both. They're
// in the order of their folded headings, so that it doesn't matter how a sheet or layout has them.
// `context` has the places of the context's columns.
internal data Scope { headings: List<Text>, places: List<Size>, context: List<Size> }

// Returns the cells that count for a correction to one of the group's `own` columns. They're the
// same in every row, and don't depend on the catalog.
internal fn Context.for_corrections(self, own: [PlacedColumn], header: [Text]) -> Scope {
  claim result.is_of(own, self, header)
  claim every place in result.places {
    result.context.has(place) or any placed in own { placed.place == place }
  }

  context = @columns.map(column => column.place)
  all = Set.of(own.map(placed => placed.place) + context)
  places = all.keys().sorted_by(place => fold(header[place]))
  Scope { headings: places.map(place => fold(header[place])), places, context }
}

internal fn Scope.names(self, typed: [Text]) -> List<Text> {
  claim @has_names(typed, result)

  @places.map(place => fold(typed[place]))
}

// Finds the context of the group that has these `members`. `sets` has the members of every group,
// as positions in `placed`.
pub fn Context.new(
  placed: [PlacedColumn],
  sets: [List<Size>],
  members: [Size],
  header: [Text],
) -> Context fails LayoutError {
  claim if succeeds { result.is_of(members.map(index => placed[index]), header) }

  own = members.map(index => placed[index])
  given = own.flat_map(each => each.column.context)
  reached = reached_columns(placed, sets, members).map(index => placed[index])
  headings = given + reached.flat_map(each => [each.column.heading] + each.column.context)

  columns = places_of(header, headings).map(((heading, place)) => ContextColumn {
    heading,
    place,
    is_given: given.has(heading),
    is_own: own.any(each => each.place == place),
    reach: if reached.first_where(each => each.place == place) is some(found) {
      Reach.new(placed, sets, found.index, header)
    } else {
      none
    },
  })

  Context { columns }
}

// Returns each heading once, with its place.
fn places_of(header: [Text], headings: [Text]) -> List<(Text, Size)> fails LayoutError {
  claim if succeeds {
    (every each in result { place_called(header, each.0) == each.1 })
      and every heading in headings {
        any each in result { each.0 == heading }
      }
  }

  Set.of(headings).keys().map(heading => (heading, place_of(header, heading)))
}

fn Reach.new(placed: [PlacedColumn], sets: [List<Size>], index: Size, header: [Text]) -> Reach
    fails LayoutError {
  linked = set_with(sets, index).map(member => placed[member])
  Reach {
    collection: placed[index].column.collection,
    linked: linked.map(each => each.place),
    context: linked.flat_map(each => each.column.context).map(heading => place_of(header, heading)),
  }
}

// Returns the columns of names that could be brought in for a group, in the layout's order. Its own
// are only among them if another group's context leads back to it.
fn reached_columns(placed: [PlacedColumn], sets: [List<Size>], members: [Size]) -> List<Size> {
  var found = Set<Size>()
  var pending = given_names(placed, members).filter(index => not members.has(index))
  while pending.pop() is some(index) {
    if found.has(index) { continue }
    linked = set_with(sets, index)
    found.extend(linked)
    pending.extend(given_names(placed, linked))
  }

  found.keys().sorted()
}

// Returns the columns of names that these columns give as their context.
fn given_names(placed: [PlacedColumn], indexes: [Size]) -> List<Size> {
  headings = indexes.flat_map(index => placed[index].column.context.map(heading => fold(heading)))
  placed.filter(each => headings.has(fold(each.column.heading))).map(each => each.index)
}

fn set_with(sets: [List<Size>], index: Size) -> [Size] {
  sets.first_where(set => set.has(index)) else panic("every column is in a set")
}

// The rest of this file is for the claims.

// It has each `context` column of these, and all its columns are in their places.
internal spec fn Context.is_of(self, own: [PlacedColumn], header: [Text]) -> Bool {
  (every placed in own {
    every heading in placed.column.context {
      any column in @columns { column.is_given and column.heading == heading }
    }
  }) and every column in @columns { place_called(header, column.heading) == column.place }
}

// Each text is the row's own, and none that's given is left out.
internal spec fn Context.has_texts(self, row: [Text], texts: [ContextText]) -> Bool {
  (every each in texts {
    @columns.get(each.column) is some(column)
      and column.place < row.size
      and each.text == row[column.place]
  })
    and every at, column in @columns {
      not column.is_given or any each in texts { each.column == at }
    }
}

// It has each of the texts under its column's heading, and nothing else.
internal spec fn RowContext.is_from(self, source: Context, texts: [ContextText]) -> Bool {
  @cells.size == texts.size and every at, each in texts {
    source.columns.get(each.column) is some(column)
      and @cells[at].heading == column.heading
      and @cells[at].text == each.text
  }
}

// The folded context has each of the cells that isn't empty, perhaps some of the names, and no
// more.
internal spec fn lists(folded: [(Text, Text)], cells: [ContextCell], names: [ContextCell]) -> Bool {
  opaque
  (every cell in cells {
    fold(cell.text).is_empty() or folded.has((fold(cell.heading), fold(cell.text)))
  })
    and every each in folded {
      not each.1.is_empty()
        and ((any cell in cells { cell.folds_to(each) })
          or any name in names { name.folds_to(each) })
    }
}

spec fn ContextCell.folds_to(self, folded: (Text, Text)) -> Bool {
  folded.0 == fold(@heading) and folded.1 == fold(@text)
}

// It has each of the group's columns and their `context` columns, under its own heading.
internal spec fn Scope.is_of(self, own: [PlacedColumn], context: Context, header: [Text]) -> Bool {
  @has_names(header, @headings)
    and (every placed in own { @places.has(placed.place) })
    and every column in context.columns { @places.has(column.place) }
}

internal spec fn Scope.has_names(self, typed: [Text], folded: [Text]) -> Bool {
  folded.size == @places.size
    and every at, place in @places { place < typed.size and folded[at] == fold(typed[place]) }
}
