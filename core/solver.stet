// Finds which of each cell's candidates fit the cells that are tied to it.
//
// A reading gives each cell one of its candidates, so that every tie holds. A candidate fits if
// it's part of some reading.
import ./pairs { Id, Pairs }

// A search makes many versions of a row that differ in one cell, so they share their sets.
pub type Candidates = Frozen<Set<Id>>

// Says that the records in two cells have to be one of these pairs.
pub data Tie { from: Size, to: Size, pairs: Frozen<Pairs> }

// Returns the candidates that fit, for each cell. If there's no reading, every set is empty.
//
// Pruning alone would do for a chain of ties. But where ties form a ring, a candidate can have a
// partner at each tie and still be in no reading, so each one needs a reading to show for it.
pub fn fitting(cells: [Candidates], ties: [Tie]) -> List<Candidates> {
  pruned = prune(copy cells, ties)
  var found = List.filled(cells.size, Set<Id>())
  for cell, candidates in pruned {
    for id in candidates {
      if found[cell].has(id) { continue }
      reading = find_reading(pinned(pruned, cell, id), ties) else continue
      for at, chosen in reading { found[at].add(chosen) }
    }
  }

  found.map(ids => Frozen.of(ids))
}

// Given cells that have no reading, returns some of the ties that still allow none, but would if
// any one were dropped.
pub fn conflicting_ties(cells: [Candidates], ties: [Tie]) -> List<Tie> {
  var kept = copy ties
  for at in reverse 0..ties.size {
    tie = kept.remove(at)
    if find_reading(copy cells, kept) is not none { kept.insert(at, tie) }
  }

  kept
}

// Returns a cell's record, if it has exactly one.
pub fn only(candidates: Candidates) -> Id? {
  if candidates.size == 1 { candidates.keys()[0] } else { none }
}

// Returns the cells with one of them cut down to a single record.
pub fn pinned(cells: [Candidates], cell: Size, id: Id) -> List<Candidates> {
  var result = copy cells
  result[cell] = Frozen.of(Set.of([id]))
  result
}

// Returns a reading, if there is one. It recurses at most once for each cell.
fn find_reading(take cells: List<Candidates>, ties: [Tie]) -> List<Id>? {
  pruned = prune(cells, ties)
  if pruned.any(candidates => candidates.is_empty()) { return none }

  open = pruned.find_where(candidates => candidates.size > 1) else {
    reading = pruned.map(candidates => candidates.keys()[0])
    holds = ties.all(tie => tie.pairs.has(reading[tie.from], reading[tie.to]))
    return if holds { reading } else { none }
  }

  for id in pruned[open] {
    if find_reading(pinned(pruned, open, id), ties) is some(reading) { return reading }
  }

  none
}

// Removes candidates that have no partner at one of their ties, until there are no more of those.
fn prune(take cells: List<Candidates>, ties: [Tie]) -> List<Candidates> {
  var pending = List.filled_by(ties.size, at => at)

  // The quickest tie goes first, since what it removes makes the others quicker.
  while pending.find_min_by(at => ties[at].effort(cells)) is some(next) {
    current = pending.swap_remove(next)
    tie = ties[current]
    (sources, targets) = tie.pairs.matched(cells[tie.from], cells[tie.to])
    lost_source = sources.size < cells[tie.from].size
    lost_target = targets.size < cells[tie.to].size
    if lost_source { cells[tie.from] = Frozen.of(sources) }
    if lost_target { cells[tie.to] = Frozen.of(targets) }

    for at, other in ties {
      is_stale = lost_source and other.touches(tie.from) or lost_target and other.touches(tie.to)
      if is_stale and at != current { pending.push_unique(at) }
    }
  }

  cells
}

fn Tie.effort(self, cells: [Candidates]) -> F64 {
  @pairs.effort(cells[@from].size, cells[@to].size)
}

pub fn Tie.touches(self, cell: Size) -> Bool { @from == cell or @to == cell }
