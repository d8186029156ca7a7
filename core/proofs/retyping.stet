// Carries what's proved of a Sheet's changes over to the terms of rules.stet.
part of retyping

// The correction may be used for the cell at this place in a row.
spec fn may_use(
  catalog: Catalog,
  group: Group,
  header: [Text],
  cells: [Text],
  place: Int,
  correction: Correction,
) -> Bool {
  opaque
  reading.is_wrong(catalog, group, cells) and any placed in group.columns {
    placed.place == place and any covered in correction.covers {
      covered.heading == fold(placed.column.heading)
        and any saved in covered.rows { is_saved(group, header, cells, covered.headings, saved) }
    }
  }
}

// The saved row has the same names, in the group's columns and their `context` columns.
spec fn is_saved(
  group: Group,
  header: [Text],
  cells: [Text],
  headings: [Text],
  saved: [Text],
) -> Bool {
  opaque
  any scope: Scope {
    scope.headings == headings
      and scope.is_of(group.columns, group.context, header)
      and scope.has_names(cells, saved)
  }
}

spec fn Change.is_allowed(
  self,
  catalog: Catalog,
  group: Group,
  header: [Text],
  typed: [List<Text>],
  corrections: [Correction],
) -> Bool {
  @at < corrections.size and every row in @rows {
    row < typed.size and may_use(catalog, group, header, typed[row], @place, corrections[@at])
  }
}

spec fn has_texts(typed: [List<Text>], row: Size, places: [Size], texts: [Str]) -> Bool {
  opaque
  row < typed.size
    and texts.size == places.size
    and every at, place in places { place < typed[row].size and texts[at] == typed[row][place] }
}

spec fn are_alike(one: [Text], another: [Text], places: [Size]) -> Bool {
  every place in places { one.get(place) == another.get(place) }
}

spec fn Sheet.lists(self, cells: [Corrected], row: Int, columns: [PlacedColumn]) -> Bool {
  every placed in columns {
    if @correction_at(row, placed.place) is not none {
      any cell in cells { cell.row == row and cell.heading == placed.column.heading }
    }
  }
}

spec fn Sheet.has_all(self, cells: [Corrected], columns: [PlacedColumn]) -> Bool {
  every cell in cells {
    any placed in columns {
      cell.heading == placed.column.heading and @has(cell, placed.place)
    }
  }
}

pub proof fn list_gives_sheet(sheet: Sheet, header: [Text], cells: [Corrected], row: Size) {
  require sheet.is_listed(header, cells), row < sheet.typed.size
  claim rules.retyped_texts(header, row, sheet.typed[row], cells) == sheet.texts(row)
}

proof fn rows_are_alike(
  typed: [List<Text>],
  one: Size,
  another: Size,
  places: [Size],
  texts: [Str],
) {
  require has_texts(typed, one, places, texts), has_texts(typed, another, places, texts)
  claim one < typed.size and another < typed.size and are_alike(typed[one], typed[another], places)
}

// What's found for the first of some rows that were typed alike holds for each of them.
proof fn alike_row_may_use(
  catalog: Catalog,
  group: Group,
  header: [Text],
  scope: Scope,
  placed: PlacedColumn,
  correction: Correction,
  tested: [Text],
  first: [Text],
  folded: List<Text>,
  cells: [Text],
) {
  spec own = group.columns.map(each => each.place)

  require reading.is_wrong(catalog, group, tested), group.columns.has(placed)
  require scope.is_of(group.columns, group.context, header),
    scope.has_names(first, folded),
    correction.has(scope, placed.column.heading, folded)
  require are_alike(tested, cells, own),
    are_alike(first, cells, own),
    are_alike(first, cells, scope.context)
  require every place in scope.places {
    scope.context.has(place) or any each in group.columns { each.place == place }
  }

  claim may_use(catalog, group, header, cells, placed.place, correction)
}

proof fn scope_covers_line(line: Line, group: Group, scope: Scope, saved: [Text]) {
  spec linked = group.columns.map(placed => placed.index)

  require group.follows(line.layout, line.catalog, line.header),
    scope.is_of(group.columns, group.context, line.header)
  require scope.has_names(line.texts, saved)

  claim line.is_typed_like(linked, scope.headings, saved)

  unfold line.is_typed_like(linked, scope.headings, saved)
}

proof fn saved_row_is_like_line(line: Line, group: Group, headings: [Text], saved: [Text]) {
  spec linked = group.columns.map(placed => placed.index)

  require group.follows(line.layout, line.catalog, line.header)
  require is_saved(group, line.header, line.texts, headings, saved)

  claim line.is_typed_like(linked, headings, saved)
  unfold is_saved(group, line.header, line.texts, headings, saved)
  prove every scope: Scope {
    if scope.headings == headings
        and scope.is_of(group.columns, group.context, line.header)
        and scope.has_names(line.texts, saved) {
      line.is_typed_like(linked, headings, saved)
    }
  } by {
    scope_covers_line(line, group, scope, saved)
  }
}

proof fn used_cell_may_be_listed(
  line: Line,
  group: Group,
  given: [Correction],
  correction: Correction,
  place: Int,
  cell: Corrected,
) {
  spec linked = group.columns.map(placed => placed.index)

  require group.follows(line.layout, line.catalog, line.header), given.has(correction)
  require may_use(line.catalog, group, line.header, line.texts, place, correction)
  require place_called(line.header, cell.heading) == place,
    line.texts.get(place) == cell.typed,
    correction.text == cell.text

  claim line.may_list(cell, given)

  prove every covered in correction.covers {
    every saved in covered.rows {
      if is_saved(group, line.header, line.texts, covered.headings, saved) {
        line.is_typed_like(linked, covered.headings, saved)
      }
    }
  } by {
    saved_row_is_like_line(line, group, covered.headings, saved)
  }
}

pub proof fn listed_cell_is_allowed(
  line: Line,
  groups: [Group],
  sheet: Sheet,
  cells: [Corrected],
  cell: Corrected,
) {
  require every group in groups { group.follows(line.layout, line.catalog, line.header) }
  require sheet.is_allowed(line.catalog, groups, line.header), sheet.is_listed(line.header, cells)
  require cells.has(cell), sheet.typed.get(cell.row) == line.texts

  claim line.may_list(cell, sheet.corrections)

  if place_called(line.header, cell.heading) is some(place)
      and sheet.correction_at(cell.row, place) is some(correction) {
    prove every group in groups {
      if may_use(line.catalog, group, line.header, line.texts, place, correction) {
        line.may_list(cell, sheet.corrections)
      }
    } by {
      used_cell_may_be_listed(line, group, sheet.corrections, correction, place, cell)
    }
  }
}
