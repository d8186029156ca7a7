// Finds which of each cell's candidates fit the cells that are tied to it.
//
// A reading gives each cell one of its candidates, so that every tie holds. A candidate fits if
// it's part of some reading.
import ./pairs { Id }
import ./routes { Route }

part proofs/unraveling

// A search makes many versions of a row that differ in one cell, so they share their sets.
pub type Candidates = Frozen<Set<Id>>

// Says that the records in two cells have to be joined by this route.
pub data Tie { from: Size, to: Size, route: Route }

pub spec fn is_reading(reading: [Id], cells: [Candidates], ties: [Tie]) -> Bool {
  reading.size == cells.size
    and (every at in 0..cells.size { cells[at].has(reading[at]) })
    and every tie in ties { holds(tie, reading) }
}

spec fn holds(tie: Tie, reading: [Id]) -> Bool {
  tie.from < reading.size
    and tie.to < reading.size
    and tie.route.has(reading[tie.from], reading[tie.to])
}

// Returns the candidates that fit, for each cell. If there's no reading, every set is empty.
pub fn fitting(cells: [Candidates], ties: [Tie]) -> List<Candidates> {
  claim result.size == cells.size

  // Nothing that fits is lost.
  claim every reading: List<Id> {
    if is_reading(reading, cells, ties) {
      every at in 0..cells.size { result[at].has(reading[at]) }
    }
  }

  // Everything that's kept fits.
  claim every at in 0..cells.size {
    every id in result[at] { fits(at, id, cells, ties) }
  }

  claim keeps_ties(result, ties) and is_narrowed(result, ties)

  unravel(prune(copy cells, ties), ties)
}

// Sets aside one cell or tie at a time, until only rings of open cells are left to search.
// allow(may-not-terminate): each level settles a cell or drops a tie.
fn unravel(cells: [Candidates], ties: [Tie]) -> List<Candidates> {
  claim are_fitting(result, cells, ties)

  if cells.all(ids => ids.size <= 1) { return search(cells, ties) }

  for cell, ids in cells {
    if ties.find_where(tie => tie.touches(cell)) is some(at) {
      if ties[at].from == ties[at].to or not is_free(cell, cells, ties) { continue }

      // Once the tie's ends are paired, this cell has a partner for whatever the far end means.
      others = ties[..at] + ties[at + 1..]
      before = paired(cells, ties[at])
      found = unravel(before, others)
      after = paired(found, ties[at])
      proof tie_can_wait(cells, ties, cell, ties[at], others, before, found, after)
      return after
    } else if ids.size > 1 {
      // Nothing depends on this cell, so if one of its candidates fits, they all do.
      before = pinned(cells, cell, ids.key_at(0))
      var after = unravel(before, ties)
      spec found = after
      if not after[cell].is_empty() { after[cell] = ids }
      proof cell_can_wait(cells, ties, cell, ids.key_at(0), before, found, after)
      return after
    }
  }

  search(cells, ties)
}

// The cell can't carry one tie's choice over to another, since it's settled or has at most one tie.
pub fn is_free(cell: Size, cells: [Candidates], ties: [Tie]) -> Bool {
  cells[cell].size <= 1 or ties.count(tie => tie.touches(cell)) <= 1
}

// Removes the candidates that have no partner at this tie.
pub fn pair(edit cells: List<Candidates>, tie: Tie) {
  (sources, targets) = tie.route.matched(cells[tie.from], cells[tie.to])
  cells[tie.from] = Frozen.of(sources)
  cells[tie.to] = Frozen.of(targets)
}

fn paired(cells: [Candidates], tie: Tie) -> List<Candidates> {
  proved require tie.from != tie.to
  claim are_paired(result, cells, tie)

  var kept = copy cells
  pair(edit kept, tie)
  kept
}

// Where ties form a ring, a candidate can have a partner at each tie and still be in no reading, so
// each one needs a reading to show for it.
fn search(cells: [Candidates], ties: [Tie]) -> List<Candidates> {
  claim are_fitting(result, cells, ties)

  var found = List.filled(cells.size, Set<Id>())
  for cell, candidates in cells {
    invariant found.size == cells.size and all_fit(found, cells, ties)
    invariant every reading: List<Id> {
      if is_reading(reading, cells, ties) {
        every at in 0..cell { found[at].has(reading[at]) }
      }
    }

    options = candidates.keys()
    for tried, id in options {
      invariant found.size == cells.size and all_fit(found, cells, ties)
      invariant every reading: List<Id> {
        if is_reading(reading, cells, ties) {
          (every at in 0..cell { found[at].has(reading[at]) })
            and (not options[..tried].has(reading[cell]) or found[cell].has(reading[cell]))
        }
      }

      if found[cell].has(id) { continue }
      reading = reading_with(cells, cell, id, ties) else continue
      add_reading(edit found, reading)
    }
  }

  found.map(ids => Frozen.of(ids))
}

// Returns the candidates that still fit, once one cell is known to mean this record.
pub fn fitting_with(cells: [Candidates], cell: Size, id: Id, ties: [Tie]) -> List<Candidates> {
  proved require cell < cells.size and cells[cell].has(id) and is_narrowed(cells, ties)
  claim result.size == cells.size and keeps_ties(result, ties) and is_narrowed(result, ties)
  claim every kept in result[cell] { kept == id }
  claim every at, ids in result {
    not ids.is_empty() and every kept in ids { cells[at].has(kept) }
  }

  claim every reading: List<Id> {
    if is_reading(reading, cells, ties) and reading[cell] == id {
      is_reading(reading, result, ties)
    }
  }

  fitting(pinned(cells, cell, id), ties)
}

// Every candidate fits.
pub spec fn is_narrowed(cells: [Candidates], ties: [Tie]) -> Bool {
  every at in 0..cells.size {
    every id in cells[at] { fits(at, id, cells, ties) }
  }
}

pub spec fn fits(cell: Int, id: Id, cells: [Candidates], ties: [Tie]) -> Bool {
  any reading: List<Id> { is_reading(reading, cells, ties) and reading.get(cell) == id }
}

// Wherever both ends of a tie are down to one record, the tie holds between those two.
pub spec fn keeps_ties(cells: [Candidates], ties: [Tie]) -> Bool {
  every tie in ties {
    if tie.from < cells.size
        and tie.to < cells.size
        and only(cells[tie.from]) is some(source)
        and only(cells[tie.to]) is some(target) {
      tie.route.has(source, target)
    }
  }
}

spec fn all_fit(found: [Set<Id>], cells: [Candidates], ties: [Tie]) -> Bool {
  every at in 0..found.size {
    every id in found[at] { fits(at, id, cells, ties) }
  }
}

fn add_reading(edit found: List<Set<Id>>, reading: [Id]) {
  require reading.size == found.size
  claim found.size == (old found).size
  claim every at in 0..found.size {
    every id: Id {
      found[at].has(id) == ((old found)[at].has(id) or id == reading[at])
    }
  }

  for at, id in reading { found[at].add(id) }
}

// Returns a reading that gives a cell this candidate, if there is one.
fn reading_with(cells: [Candidates], cell: Size, id: Id, ties: [Tie]) -> List<Id>? {
  require cell < cells.size and cells[cell].has(id)
  claim if result is some(reading) { is_reading(reading, cells, ties) and reading[cell] == id }
  claim if result is none {
    every reading: List<Id> {
      not (is_reading(reading, cells, ties) and reading[cell] == id)
    }
  }

  find_reading(pinned(cells, cell, id), ties)
}

// Given cells that have no reading, returns some of the ties that still allow none, but would if
// any one were dropped.
pub fn conflicting_ties(cells: [Candidates], ties: [Tie]) -> List<Tie> {
  var kept = copy ties
  for at in reverse 0..ties.size {
    tie = kept.remove(at)
    if fitting(cells, kept).all(ids => not ids.is_empty()) { kept.insert(at, tie) }
  }

  kept
}

// Returns a cell's record, if it has exactly one.
pub fn only(candidates: Candidates) -> Id? {
  claim (result is not none) == (candidates.size == 1)
  claim if result is some(id) {
    candidates.has(id) and every other in candidates { other == id }
  }

  if candidates.size == 1 { candidates.keys()[0] } else { none }
}

// Returns the cells with one of them cut down to a single record.
pub fn pinned(cells: [Candidates], cell: Size, id: Id) -> List<Candidates> {
  var narrowed = copy cells
  narrowed[cell] = Frozen.of(Set.of([id]))
  narrowed
}

// Returns a reading, if there is one.
// allow(may-not-terminate): each level settles a cell, so there's at most one for each column.
fn find_reading(take cells: List<Candidates>, ties: [Tie]) -> List<Id>? {
  claim if result is some(reading) { is_reading(reading, old cells, ties) }
  claim if result is none {
    every reading: List<Id> { not is_reading(reading, old cells, ties) }
  }

  pruned = prune(cells, ties)
  if pruned.any(candidates => candidates.is_empty()) { return none }

  open = pruned.find_where(candidates => candidates.size > 1) else {
    reading = pruned.map(candidates => candidates.keys()[0])
    is_whole = ties.all(tie => tie.route.joins(reading[tie.from], reading[tie.to]))
    return if is_whole { reading } else { none }
  }

  options = pruned[open].keys()
  for tried, id in options {
    invariant every reading: List<Id> {
      if is_reading(reading, pruned, ties) { not options[..tried].has(reading[open]) }
    }

    if reading_with(pruned, open, id, ties) is some(reading) { return reading }
  }

  none
}

// Removes candidates that have no partner at one of their ties, until there are no more of those.
fn prune(take cells: List<Candidates>, ties: [Tie]) -> List<Candidates> {
  claim result.size == (old cells).size
  claim every at in 0..result.size {
    every id in result[at] { (old cells)[at].has(id) }
  }

  claim every reading: List<Id> {
    if is_reading(reading, old cells, ties) { is_reading(reading, result, ties) }
  }

  var pending = List.filled_by(ties.size, at => at)

  // The quickest tie goes first, since what it removes makes the others quicker.
  while pending.find_min_by(at => ties[at].effort(cells)) is some(next) {
    current = pending.swap_remove(next)
    tie = ties[current]
    (sources, targets) = tie.route.matched(cells[tie.from], cells[tie.to])
    lost_source = sources.size < cells[tie.from].size
    lost_target = targets.size < cells[tie.to].size
    if lost_source { cells[tie.from] = Frozen.of(sources) }
    if lost_target { cells[tie.to] = Frozen.of(targets) }

    for at, other in ties {
      is_stale = lost_source and other.touches(tie.from) or lost_target and other.touches(tie.to)
      if is_stale and at != current { pending.push_unique(at) }
    }
  }

  cells
}

pub fn Tie.effort(self, cells: [Candidates]) -> F64 {
  @route.effort(cells[@from].size, cells[@to].size)
}

pub fn Tie.touches(self, cell: Size) -> Bool { @from == cell or @to == cell }
