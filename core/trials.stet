// Tries other records in some of a row's cells.
import ./catalog { Catalog }
import ./groups { Group }
import ./names { fold }
import ./routes { Partway }
import ./solver { Candidates, Tie, is_free }
import ./ties { ties_among }
import ./pairs { Id }

// `origins` has what each of `cells` began as, and `tried` has positions in both.
pub type Trial {
  origins: List<Origin>,
  cells: List<Candidates>,
  ties: List<Tie>,
  pub readonly tried: List<Size>,
}

// `member` is the column's position in the group, and `count` records go by the folded name.
data Origin { member: Size, name: Text, count: Size }

// This many lookups are worth making in each row, to find that its trial is the same as another's.
const max_lookups = 200.0

// An outline is made for each row, so it gives a name's records by that name if there are more than
// this.
const max_listed_records = 200

// `texts` has the row's text in each of the group's columns, and `tried` has positions in that. Any
// other cell that names no record is taken as blank. Returns none if it's plain that nothing fits.
pub fn Trial.new(catalog: Catalog, group: Group, texts: [Str], tried: [Size]) -> Trial? {
  var trial = Trial { origins: [], cells: [], ties: [], tried: [] }
  for member, placed in group.columns {
    name: Text = if tried.has(member) { "" } else { fold(texts[member]) }
    ids = catalog.named(placed.column.collection, name)
    if tried.has(member) {
      trial.tried.push(trial.cells.size)
    } else if name.is_empty() or ids.is_empty() {
      continue
    }

    trial.origins.push(Origin { member, name, count: ids.size })
    trial.cells.push(ids)
  }

  trial.ties = ties_among(group.ties, trial.origins.map(origin => origin.member))
  if trial.drop_quick_ties() and trial.drop_far_ties() { trial } else { none }
}

// Narrows the other cells by one another, where that's quick. Returns false if they have no
// reading.
fn Trial.drop_quick_ties(edit self) -> Bool {
  while @ties.find_where(tie => @can_drop(tie)) is some(at) {
    tie = @ties.remove(at)
    solver.pair(edit @cells, tie)
    if @cells[tie.from].is_empty() { return false }
  }

  true
}

// What's tried has no bearing beyond a settled or blank cell, so the ties there just need some
// reading. Returns false if they have none.
fn Trial.drop_far_ties(edit self) -> Bool {
  var near = Set<Size>(), pending = copy @tried
  while pending.pop() is some(at) {
    is_settled = @cells[at].size == 1 and not @tried.has(at)
    if is_settled or not near.add(at) { continue }
    for tie in @ties {
      if tie.touches(at) { pending.extend([tie.from, tie.to]) }
    }
  }

  far = @ties.filter(tie => not (near.has(tie.from) or near.has(tie.to)))
  @ties.retain(tie => near.has(tie.from) or near.has(tie.to))
  ends = List<Size>.filled_by(@cells.size, at => at).filter(at => far.any(tie => tie.touches(at)))
  solver.fitting(ends.map(at => @cells[at]), ties_among(far, ends)).all(ids => not ids.is_empty())
}

// Once such a tie's ends are paired, its free end has a partner for whatever the other one means.
fn Trial.can_drop(self, tie: Tie) -> Bool {
  not @tried.any(at => tie.touches(at))
    and (is_free(tie.from, @cells, @ties) or is_free(tie.to, @cells, @ties))
    and tie.effort(@cells) <= max_lookups
}

// Gives each tried cell these candidates, and returns those that fit the first.
pub fn Trial.fitting(self, ids: Candidates) -> Candidates {
  var cells = copy @cells
  for at in @tried { cells[at] = ids }
  solver.fitting(cells, @ties)[@tried[0]]
}

// All that `fitting` depends on, among the trials of one group. Where Person is tried, rows that
// have different approvers from the same team have the same outline.
pub type Outline { tried: List<Size>, ties: List<(End, End)> }

// One end of a tie. Each case begins with its column's position in the group.
type End =
  | tried(Size)
  // All the records of a name, which may be too many to list.
  | named(Size, Text)
  | listed(Size, List<Id>)
  // Where the tie's route leads from the cell's records, on its way to a tried cell.
  | reached(Size, Partway)

pub fn Trial.outline(self) -> Outline {
  Outline {
    tried: @tried.map(at => @origins[at].member),
    ties: @ties.map(tie => (@end(tie, tie.from), @end(tie, tie.to))),
  }
}

fn Trial.end(self, tie: Tie, at: Size) -> End {
  origin = @origins[at]
  ids = @cells[at]
  if @tried.has(at) { return :tried(origin.member) }
  if ids.size == origin.count and ids.size > max_listed_records {
    return :named(origin.member, origin.name)
  }

  // Following a route forgets which record led where. That's safe for a free cell, since all that
  // matters to the tried one is where any of its records lead. But if a cell has several records
  // and another tie, that tie may rule some out, and what's left then depends on which those were.
  if is_free(at, @cells, @ties) and @tried.any(each => tie.touches(each)) {
    partway = tie.route.partway(ids, is_forward: at == tie.from, max_effort: max_lookups)
    :reached(origin.member, partway)
  } else {
    :listed(origin.member, ids.keys().sorted())
  }
}
