// Why setting a cell or a tie aside doesn't change which candidates fit.
part of solver

// `found` has just the candidates that fit.
spec fn are_fitting(found: [Candidates], cells: [Candidates], ties: [Tie]) -> Bool {
  found.size == cells.size
    and (every reading: List<Id> {
      if is_reading(reading, cells, ties) {
        every at in 0..cells.size { found[at].has(reading[at]) }
      }
    })
    and every at in 0..cells.size {
      every id in found[at] { cells[at].has(id) and fits(at, id, cells, ties) }
    }
}

// Each end of the tie keeps just the candidates that have a partner, and the other cells keep all.
spec fn are_paired(kept: [Candidates], cells: [Candidates], tie: Tie) -> Bool {
  kept.size == cells.size
    and tie.from < cells.size
    and tie.to < cells.size
    and tie.route.are_matched(cells[tie.from], cells[tie.to], kept[tie.from], kept[tie.to])
    and every at in 0..cells.size { tie.touches(at) or identical(kept[at], cells[at]) }
}

spec fn changed(reading: [Id], cell: Size, id: Id) -> List<Id> {
  opaque

  claim result.size == reading.size
  claim every at in 0..reading.size {
    result[at] == if at == cell { id } else { reading[at] }
  }

  range_list(0, reading.size).map(at => if at == cell { id } else { reading.get(at) else 0 })
}

proof fn cell_can_wait(
  cells: [Candidates],
  ties: [Tie],
  cell: Size,
  tried: Id,
  before: [Candidates],
  found: [Candidates],
  after: [Candidates],
) {
  require cell < cells.size, before.size == cells.size, after.size == cells.size
  require cells[cell].has(tried), every tie in ties { not tie.touches(cell) }
  require every id: Id { before[cell].has(id) == (id == tried) }
  require are_fitting(found, before, ties)
  require identical(after[cell], if found[cell].is_empty() { found[cell] } else { cells[cell] })
  require every at in 0..cells.size {
    at == cell or identical(before[at], cells[at]) and identical(after[at], found[at])
  }

  claim are_fitting(after, cells, ties)
  prove every reading: List<Id> {
    if is_reading(reading, cells, ties) {
      every at in 0..cells.size { after[at].has(reading[at]) }
    }
  } by {
    prove is_reading(changed(reading, cell, tried), before, ties)
  }

  prove every reading: List<Id>, id: Id {
    if is_reading(reading, before, ties) and cells[cell].has(id) { fits(cell, id, cells, ties) }
  } by {
    prove is_reading(changed(reading, cell, id), cells, ties)
  }
}

proof fn tie_can_wait(
  cells: [Candidates],
  ties: [Tie],
  cell: Size,
  tie: Tie,
  others: [Tie],
  before: [Candidates],
  found: [Candidates],
  after: [Candidates],
) {
  require cell < cells.size, tie.touches(cell), tie.from != tie.to
  require cells[cell].size <= 1 or every each in others { not each.touches(cell) }
  require every reading: List<Id> {
    (every each in ties { holds(each, reading) })
      == (holds(tie, reading) and every each in others { holds(each, reading) })
  }

  require are_paired(before, cells, tie),
    are_fitting(found, before, others),
    are_paired(after, found, tie)

  claim are_fitting(after, cells, ties)
  prove every reading: List<Id> {
    if is_reading(reading, cells, ties) {
      every at in 0..cells.size { after[at].has(reading[at]) }
    }
  } by {
    prove is_reading(reading, before, others)
  }

  spec far = if cell == tie.from { tie.to } else { tie.from }
  prove every reading: List<Id>, id: Id {
    if is_reading(reading, before, others)
        and cells[cell].has(id)
        and pairs_up(tie, cell, id, reading[far]) {
      fits(cell, id, cells, ties)
        and every at in 0..cells.size { at == cell or fits(at, reading[at], cells, ties) }
    }
  } by {
    prove if cells[cell].size <= 1 { reading[cell] == id }
    prove every each in others { holds(each, changed(reading, cell, id)) }
    prove holds(tie, changed(reading, cell, id))
    prove is_reading(changed(reading, cell, id), cells, ties)
  }

  prove every id in after[cell] { fits(cell, id, cells, ties) } by {
    prove any partner in found[far] { pairs_up(tie, cell, id, partner) }
    prove cells[cell].has(id)
  }

  prove every reading: List<Id> {
    if is_reading(reading, before, others) {
      every at in 0..cells.size { at == cell or fits(at, reading[at], cells, ties) }
    }
  } by {
    prove any id in cells[cell] { pairs_up(tie, cell, id, reading[far]) }
  }
}

// The tie holds if this end means the record, and its far end means the partner.
spec fn pairs_up(tie: Tie, end: Size, id: Id, partner: Id) -> Bool {
  if end == tie.from { tie.route.has(id, partner) } else { tie.route.has(partner, id) }
}
