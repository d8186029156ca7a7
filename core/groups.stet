// Splits a layout's columns into groups of linked ones, which are each read by themselves.
import ./catalog { Catalog }
import ./context { Context, ContextText }
import ./layout { Layout, LayoutError, Link, PlacedColumn }
import ./names { Blanks }
import ./solver { Tie }
import ./ties {
  are_ties_among, are_ties_of, is_linked_set, is_route_for, linked_sets, ties_among, ties_of,
}

// Columns that are linked, directly or through others. A tie's ends are positions in `columns`.
pub data Group { columns: List<PlacedColumn>, ties: List<Tie>, context: Context, blanks: Blanks }

// All that a group reads of one row. It has a text for each of its own columns, and for each of its
// context's that counts.
pub data GroupTexts { own: List<Str>, context: List<ContextText> }

// Splits the columns into groups that have no bearing on one another.
pub fn groups_of(layout: Layout, catalog: Catalog, header: [Text]) -> List<Group>
    fails LayoutError {
  claim if succeeds {
    every group in result { group.follows(layout, catalog, header) }
  }

  // Each column is in exactly one group.
  claim if succeeds {
    (every index in 0..layout.columns.size {
      any group in result { group.has(index) }
    })
      and every later in 0..result.size {
        every earlier in 0..later {
          every placed in result[earlier].columns { not result[later].has(placed.index) }
        }
      }
  }

  placed = layout.placed_columns(catalog, header)
  ties = ties_of(layout, catalog)
  sets = linked_sets(placed.size, ties)
  blanks = Blanks.new(layout.blank_words)
  groups = sets.map(members => Group.new(placed, ties, sets, members, header, blanks))
  prove every at, members in sets {
    groups[at].follows(layout, catalog, header)
      and every index: Size { groups[at].has(index) == members.has(index) }
  } by {
    group_follows(layout, catalog, header, placed, ties, members, groups[at])
  }

  groups
}

fn Group.new(
  placed: [PlacedColumn],
  ties: [Tie],
  sets: [List<Size>],
  members: [Size],
  header: [Text],
  take blanks: Blanks,
) -> Group fails LayoutError {
  claim if succeeds {
    result.is_made_of(placed, ties, members)
      and result.context.is_of(result.columns, header)
      and identical(result.blanks, blanks)
  }

  Group {
    columns: members.map(index => placed[index]),
    ties: ties_among(ties, members),
    context: Context.new(placed, sets, members, header),
    blanks,
  }
}

// The rest of this file is for the claims.

internal spec fn Group.has_texts(self, row: [Text], texts: GroupTexts) -> Bool {
  texts.own.size == @columns.size
    and (every at, placed in @columns {
      placed.place < row.size and texts.own[at] == row[placed.place]
    })
    and @context.has_texts(row, texts.context)
}

internal spec fn Group.has(self, index: Int) -> Bool {
  any placed in @columns { placed.index == index }
}

// The group has all that the layout says of its columns, and no other links.
internal spec fn Group.follows(self, layout: Layout, catalog: Catalog, header: [Text]) -> Bool {
  (every placed in @columns { placed.is_from(layout, header) })
    and @has_distinct_headings()
    and @is_in_order()
    and @has_its_links(layout, catalog)
    and @context.is_of(@columns, header)
    and @blanks.is_of(layout.blank_words)
}

internal spec fn Group.has_distinct_headings(self) -> Bool {
  every later in 0..@columns.size {
    every earlier in 0..later {
      @columns[earlier].column.heading != @columns[later].column.heading
    }
  }
}

internal spec fn Group.is_in_order(self) -> Bool {
  opaque
  every later in 0..@columns.size {
    every earlier in 0..later { @columns[earlier].index < @columns[later].index }
  }
}

internal spec fn Group.has_its_links(self, layout: Layout, catalog: Catalog) -> Bool {
  opaque
  (every tie in @ties {
    any link in layout.links { @stands_for(tie, link, layout, catalog) }
  })
    and every link in layout.links {
      if @has(layout.column_called(link.from) else -1)
          or @has(layout.column_called(link.to) else -1) {
        any tie in @ties { @stands_for(tie, link, layout, catalog) }
      }
    }
}

internal spec fn Group.stands_for(
  self,
  tie: Tie,
  link: Link,
  layout: Layout,
  catalog: Catalog,
) -> Bool {
  tie.from < @columns.size
    and tie.to < @columns.size
    and layout.joins(link, @columns[tie.from].index, @columns[tie.to].index)
    and is_route_for(link, catalog, tie.route)
}

spec fn Group.is_made_of(self, placed: [PlacedColumn], ties: [Tie], members: [Size]) -> Bool {
  @columns.size == members.size
    and (every at, index in members { placed.get(index) == @columns[at] })
    and are_ties_among(@ties, ties, members)
}

proof fn group_follows(
  layout: Layout,
  catalog: Catalog,
  header: [Text],
  placed: [PlacedColumn],
  ties: [Tie],
  members: [Size],
  group: Group,
) {
  require layout.is_placed_as(placed, header), are_ties_of(layout, ties, catalog)
  require is_linked_set(members, ties)
  require group.is_made_of(placed, ties, members), group.context.is_of(group.columns, header)
  require group.blanks.is_of(layout.blank_words)
  claim group.follows(layout, catalog, header)
  claim every index: Size { group.has(index) == members.has(index) }
}
