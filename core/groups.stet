// Splits a layout's columns into groups of linked ones, which are each read by themselves.
import ./catalog { Catalog }
import ./layout { Layout, LayoutError, Link, PlacedColumn, place_called, place_of }
import ./names { Blanks, fold }
import ./retyping { Sheet }
import ./solver { Tie }
import ./ties {
  are_ties_among, are_ties_of, is_linked_set, is_route_for, linked_sets, ties_among, ties_of,
}

// Columns that are linked, directly or through others. A tie's ends are positions in `columns`.
pub data Group { columns: List<PlacedColumn>, ties: List<Tie>, context: Context, blanks: Blanks }

// The other cells that a person goes by, each as a heading and its place in the sheet.
pub data Context {
  // Those that the group's columns give as their context.
  given: List<(Text, Size)>,
  // The places of those that are columns of other groups.
  named: List<Size>,
  // All the cells that could decide which record a name there means.
  deciding: List<(Text, Size)>,
  // Those of them that hold names, by place.
  deciders: Map<Size, Decider>,
}

// What a shared name in one column brings in: the places of its linked cells, including its own,
// and of their `context` cells.
pub data Decider { collection: Text, linked: List<Size>, context: List<Size> }

pub fn Context.heading(self, at: Size) -> Str {
  from self

  if at < @given.size { @given[at].0 } else { @deciding[at - @given.size].0 }
}

// Returns the row's text in each of the group's columns, and then in each column of its context. A
// deciding cell that doesn't count in this row is empty, or is left off the end.
pub fn Group.texts(self, catalog: Catalog, sheet: Sheet, row: Size) -> List<Str> {
  from sheet
  claim @has_texts(sheet.texts(row), result)

  var texts = @columns.map(column => sheet.text(row, column.place))
  for (_, place) in @context.given { texts.push(sheet.text(row, place)) }

  counted = @brought_in(catalog, sheet, row)
  if not counted.is_empty() {
    for (_, place) in @context.deciding {
      texts.push(if counted.has(place) { sheet.text(row, place) } else { "" })
    }
  }

  texts
}

// Returns the places that a row's shared `context` names bring in, since the text "Accounts"
// doesn't say which team a person went by. A blank word only counts in a `context` cell.
fn Group.brought_in(self, catalog: Catalog, sheet: Sheet, row: Size) -> List<Size> {
  var counted = List<Size>(), reached = List<Size>(), pending = copy @context.named
  while pending.pop() is some(place) {
    decider = @context.deciders.get(place) else continue
    if reached.has(place) or not decider.is_shared(catalog, sheet.text(row, place)) { continue }
    reached.extend(decider.linked)
    counted.extend(decider.context + [place])
    pending.extend(decider.context)
  }

  for place in reached {
    if counted.has(place) { continue }
    collection = @context.deciders[place].collection
    if not @blanks.has(catalog, collection, fold(sheet.text(row, place))) { counted.push(place) }
  }

  counted
}

fn Decider.is_shared(self, catalog: Catalog, text: Str) -> Bool {
  name = fold(text)
  not name.is_empty() and catalog.named(@collection, name).size > 1
}

// Says whether the context can lead back to the group's own cells, and so bring in their texts.
pub fn Group.leads_back(self) -> Bool {
  @columns.any(placed => @context.deciders.has(placed.place))
}

// Splits the columns into groups that have no bearing on one another.
pub fn groups_of(layout: Layout, catalog: Catalog, header: [Text]) -> List<Group>
    fails LayoutError {
  claim if succeeds {
    every group in result { group.follows(layout, catalog, header) }
  }

  // Each column is in exactly one group.
  claim if succeeds {
    (every index in 0..layout.columns.size {
      any group in result { group.has(index) }
    })
      and every later in 0..result.size {
        every earlier in 0..later {
          every placed in result[earlier].columns { not result[later].has(placed.index) }
        }
      }
  }

  placed = layout.placed_columns(catalog, header)
  ties = ties_of(layout, catalog)
  sets = linked_sets(placed.size, ties)
  blanks = Blanks.new(layout.blank_words)
  groups = sets.map(members => Group.new(placed, ties, sets, members, header, blanks))
  prove every at, members in sets {
    groups[at].follows(layout, catalog, header)
      and every index: Size { groups[at].has(index) == members.has(index) }
  } by {
    group_follows(layout, catalog, header, placed, ties, members, groups[at])
  }

  groups
}

fn Group.new(
  placed: [PlacedColumn],
  ties: [Tie],
  sets: [List<Size>],
  members: [Size],
  header: [Text],
  take blanks: Blanks,
) -> Group fails LayoutError {
  claim if succeeds {
    result.is_made_of(placed, ties, members)
      and result.has_its_context(header)
      and identical(result.blanks, blanks)
  }

  columns = members.map(index => placed[index])
  named = context_columns(placed, members).filter(index => not members.has(index))
  deciding = deciding_columns(placed, sets, named).map(index => placed[index])
  context = Context {
    given: places_of(header, columns.flat_map(each => each.column.context)),
    named: named.map(index => placed[index].place),
    deciding: places_of(
      header,
      deciding.flat_map(each => [each.column.heading] + each.column.context),
    ),
    deciders: Map.of_pairs(
      deciding.map(each => (each.place, Decider.new(placed, sets, each.index, header)))
    ),
  }

  Group { columns, ties: ties_among(ties, members), context, blanks }
}

fn Decider.new(placed: [PlacedColumn], sets: [List<Size>], index: Size, header: [Text]) -> Decider
    fails LayoutError {
  linked = set_with(sets, index).map(member => placed[member])
  Decider {
    collection: placed[index].column.collection,
    linked: linked.map(each => each.place),
    context: linked.flat_map(each => each.column.context).map(heading => place_of(header, heading)),
  }
}

fn set_with(sets: [List<Size>], index: Size) -> [Size] {
  sets.first_where(set => set.has(index)) else panic("every column is in a set")
}

// Returns the columns of names that these columns give as their context.
fn context_columns(placed: [PlacedColumn], indexes: [Size]) -> List<Size> {
  headings = indexes.flat_map(index => placed[index].column.context.map(heading => fold(heading)))
  placed.filter(each => headings.has(fold(each.column.heading))).map(each => each.index)
}

// Returns these columns, and all that links and contexts lead to from them, in the layout's order.
fn deciding_columns(placed: [PlacedColumn], sets: [List<Size>], indexes: [Size]) -> List<Size> {
  var found = Set<Size>(), pending = copy indexes
  while pending.pop() is some(index) {
    if found.has(index) { continue }
    members = set_with(sets, index)
    found.extend(members)
    pending.extend(context_columns(placed, members))
  }

  found.keys().sorted()
}

// Returns each heading once, with its place.
fn places_of(header: [Text], headings: [Text]) -> List<(Text, Size)> fails LayoutError {
  claim if succeeds {
    are_placed(result, header) and every heading in headings {
      any cell in result { cell.0 == heading }
    }
  }

  Set.of(headings).keys().map(heading => (heading, place_of(header, heading)))
}

// The rest of this file is for the claims.

internal spec fn Group.has_texts(self, row: [Text], texts: [Str]) -> Bool {
  cells = @context.given + @context.deciding
  @columns.size + @context.given.size <= texts.size <= @columns.size + cells.size
    and (every at, placed in @columns {
      placed.place < row.size and texts[at] == row[placed.place]
    })
    and every at in 0..texts.size - @columns.size {
      at >= @context.given.size and texts[@columns.size + at] == ""
        or cells[at].1 < row.size and texts[@columns.size + at] == row[cells[at].1]
    }
}

internal spec fn Group.has(self, index: Int) -> Bool {
  any placed in @columns { placed.index == index }
}

// The group has all that the layout says of its columns, and no other links.
internal spec fn Group.follows(self, layout: Layout, catalog: Catalog, header: [Text]) -> Bool {
  (every placed in @columns { placed.is_from(layout, header) })
    and @has_distinct_headings()
    and @is_in_order()
    and @has_its_links(layout, catalog)
    and @has_its_context(header)
    and @blanks.is_of(layout.blank_words)
}

internal spec fn Group.has_distinct_headings(self) -> Bool {
  every later in 0..@columns.size {
    every earlier in 0..later {
      @columns[earlier].column.heading != @columns[later].column.heading
    }
  }
}

internal spec fn Group.is_in_order(self) -> Bool {
  opaque
  every later in 0..@columns.size {
    every earlier in 0..later { @columns[earlier].index < @columns[later].index }
  }
}

internal spec fn Group.has_its_links(self, layout: Layout, catalog: Catalog) -> Bool {
  opaque
  (every tie in @ties {
    any link in layout.links { @stands_for(tie, link, layout, catalog) }
  })
    and every link in layout.links {
      if @has(layout.column_called(link.from) else -1)
          or @has(layout.column_called(link.to) else -1) {
        any tie in @ties { @stands_for(tie, link, layout, catalog) }
      }
    }
}

internal spec fn Group.stands_for(
  self,
  tie: Tie,
  link: Link,
  layout: Layout,
  catalog: Catalog,
) -> Bool {
  tie.from < @columns.size
    and tie.to < @columns.size
    and layout.joins(link, @columns[tie.from].index, @columns[tie.to].index)
    and is_route_for(link, catalog, tie.route)
}

internal spec fn Group.has_its_context(self, header: [Text]) -> Bool {
  (every placed in @columns {
    every heading in placed.column.context {
      any cell in @context.given { cell.0 == heading }
    }
  })
    and are_placed(@context.given, header)
    and are_placed(@context.deciding, header)
}

spec fn are_placed(cells: [(Text, Size)], header: [Text]) -> Bool {
  every cell in cells { place_called(header, cell.0) == cell.1 }
}

spec fn Group.is_made_of(self, placed: [PlacedColumn], ties: [Tie], members: [Size]) -> Bool {
  @columns.size == members.size
    and (every at, index in members { placed.get(index) == @columns[at] })
    and are_ties_among(@ties, ties, members)
}

proof fn group_follows(
  layout: Layout,
  catalog: Catalog,
  header: [Text],
  placed: [PlacedColumn],
  ties: [Tie],
  members: [Size],
  group: Group,
) {
  require layout.is_placed_as(placed, header), are_ties_of(layout, ties, catalog)
  require is_linked_set(members, ties)
  require group.is_made_of(placed, ties, members), group.has_its_context(header)
  require group.blanks.is_of(layout.blank_words)
  claim group.follows(layout, catalog, header)
  claim every index: Size { group.has(index) == members.has(index) }
}
