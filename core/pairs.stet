// The pairs of records that one relation holds between, indexed from both ends.

// A record's position in its catalog. One numbering covers every collection.
pub type Id = Size

pub type Pairs { all: Set<(Id, Id)>, targets: Map<Id, List<Id>>, sources: Map<Id, List<Id>> }
  // The indexes leave out no pair, and invent none.
  claim every source: Id, target: Id {
    lists(@targets, source, target) == @all.has((source, target))
  }
  claim every source: Id, target: Id {
    lists(@sources, target, source) == @all.has((source, target))
  }

spec fn lists(index: Map<Id, List<Id>>, id: Id, partner: Id) -> Bool {
  index.get(id) is some(partners) and partners.has(partner)
}

pub fn Pairs.new() -> Pairs { Pairs { all: Set(), targets: Map(), sources: Map() } }

pub fn Pairs.has(self, source: Id, target: Id) -> Bool { @all.has((source, target)) }

pub fn Pairs.add(edit self, source: Id, target: Id) {
  claim every a: Id, b: Id {
    @has(a, b) == ((old self).has(a, b) or a == source and b == target)
  }

  if not @all.add((source, target)) { return }
  @targets.get_or_insert(source, []).push(target)
  @sources.get_or_insert(target, []).push(source)
}

// Returns the pairs that are joined by a step along this relation and then one along the next.
pub fn Pairs.then(self, next: Pairs) -> Pairs {
  claim every source: Id, target: Id {
    if result.has(source, target) {
      any middle: Id { @has(source, middle) and next.has(middle, target) }
    }
  }

  // A lost pair could leave one candidate where two fit.
  claim every source: Id, middle: Id, target: Id {
    if @has(source, middle) and next.has(middle, target) { result.has(source, target) }
  }

  var joined = Pairs.new()
  for (source, middle) in @all {
    invariant every a: Id, b: Id, c: Id {
      if @has(a, b) and not _rest.has((a, b)) and next.has(b, c) { joined.has(a, c) }
    }

    spec before = joined
    targets = next.targets.get(middle) else continue
    for at, target in targets {
      invariant every a: Id, c: Id {
        if before.has(a, c) { joined.has(a, c) }
      }

      invariant every done in targets[..at] { joined.has(source, done) }

      joined.add(source, target)
    }
  }

  joined
}

// Returns the most pairs that `then` could list, as a multiple of those in the two relations.
pub fn Pairs.growth(self, next: Pairs) -> F64 {
  var paths = 0.0
  for middle, sources in @sources {
    if next.targets.get(middle) is some(targets) { paths += F64(sources.size) * F64(targets.size) }
  }

  min(paths, F64(@targets.size) * F64(next.sources.size)) / F64(max(@all.size + next.all.size, 1))
}

// These return how many targets a source usually has, and how many sources a target has.
pub fn Pairs.fan_out(self) -> F64 { F64(@all.size) / F64(max(@targets.size, 1)) }
pub fn Pairs.fan_in(self) -> F64 { F64(@all.size) / F64(max(@sources.size, 1)) }

// These return how many pairs have one of the sources, or one of the targets.
pub fn Pairs.count_from(self, sources: Set<Id>) -> Int { count_partners(sources, @targets) }
pub fn Pairs.count_to(self, targets: Set<Id>) -> Int { count_partners(targets, @sources) }

fn count_partners(ids: Set<Id>, partners_of: Map<Id, List<Id>>) -> Int {
  ids.keys().sum(id => partners_of.get(id)?.size else 0)
}

pub fn Pairs.targets_of(self, sources: Set<Id>) -> Set<Id> {
  claim every target: Id {
    result.has(target) == any source in sources { @has(source, target) }
  }

  all_partners(sources, @targets)
}

pub fn Pairs.sources_of(self, targets: Set<Id>) -> Set<Id> {
  claim every source: Id {
    result.has(source) == any target in targets { @has(source, target) }
  }

  all_partners(targets, @sources)
}

fn all_partners(ids: Set<Id>, partners_of: Map<Id, List<Id>>) -> Set<Id> {
  claim every other: Id {
    result.has(other) == any id in ids { lists(partners_of, id, other) }
  }

  var found = Set<Id>()
  for id in ids {
    if partners_of.get(id) is some(partners) { found.extend(partners) }
  }

  found
}

// Returns the sources that are paired with one of the targets, and the targets that are paired with
// one of the sources.
//
// It works from the smaller set, so that one town picks its Main Street from ten thousand without
// looking at them all.
pub fn Pairs.matched(self, sources: Set<Id>, targets: Set<Id>) -> (Set<Id>, Set<Id>) {
  claim @are_matched(sources, targets, result.0, result.1)

  if sources.size <= targets.size {
    matched_from(sources, targets, @targets, (source, target) => @has(source, target))
  } else {
    (kept_targets, kept_sources) =
      matched_from(targets, sources, @sources, (target, source) => @has(source, target))
    (kept_sources, kept_targets)
  }
}

pub spec fn Pairs.are_matched(
  self,
  sources: Set<Id>,
  targets: Set<Id>,
  kept_sources: Set<Id>,
  kept_targets: Set<Id>,
) -> Bool {
  (every source in kept_sources {
    sources.has(source) and any target in targets { @has(source, target) }
  })
    and (every target in kept_targets {
      targets.has(target) and any source in sources { @has(source, target) }
    })
    and every source in sources {
      every target in targets {
        if @has(source, target) { kept_sources.has(source) and kept_targets.has(target) }
      }
    }
}

// Estimates how many lookups `matched` would make, for sets of these sizes.
pub fn Pairs.effort(self, sources: Size, targets: Size) -> F64 {
  indexed = if sources <= targets { @targets.size } else { @sources.size }
  usual_partners = @all.size / max(indexed, 1)
  F64(min(sources, targets)) * F64(min(max(sources, targets), usual_partners))
}

fn matched_from(
  few: Set<Id>,
  many: Set<Id>,
  partners_of: Map<Id, List<Id>>,
  is_pair: fn(Id, Id) -> Bool,
) -> (Set<Id>, Set<Id>) {
  claim every id in result.0 {
    few.has(id) and any other in many { is_pair(id, other) or lists(partners_of, id, other) }
  }

  claim every other in result.1 {
    many.has(other) and any id in few { is_pair(id, other) or lists(partners_of, id, other) }
  }

  claim every id in few {
    every other in many {
      if is_pair(id, other) and lists(partners_of, id, other) {
        result.0.has(id) and result.1.has(other)
      }
    }
  }

  var kept_few = Set<Id>(), kept_many = Set<Id>()
  for id in few {
    partners = partners_of.get(id) else continue

    // A country has far more cities than a name has candidates.
    found = if partners.size <= many.size {
      partners.filter(other => many.has(other))
    } else {
      many.keys().filter(other => is_pair(id, other))
    }

    if not found.is_empty() { kept_few.add(id) }
    kept_many.extend(found)
  }

  (kept_few, kept_many)
}
