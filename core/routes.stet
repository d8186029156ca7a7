// The pairs of records that a link's relations lead between.
import ./pairs { Id, Pairs }

// A `through` route goes along another route and then one more relation. Its pairs are too many to
// list, as from each person through their department to each colleague.
pub type Route = direct(Frozen<Pairs>) | through(Frozen<Route>, Frozen<Pairs>)

pub spec fn Route.has(self, source: Id, target: Id) -> Bool {
  match self {
    :direct(pairs) => pairs.has(source, target)
    :through(front, last) => any middle: Id {
      front.has(source, middle) and last.has(middle, target)
    }
  }
}

// Listed pairs are quicker to look up, so they're worth this many times their relations' memory.
const max_growth = 4.0

// Returns the route that follows this one and then the next relation.
pub fn Route.then(self, next: Frozen<Pairs>) -> Route {
  claim every source: Id, target: Id {
    result.has(source, target)
      == any middle: Id { @has(source, middle) and next.has(middle, target) }
  }

  if self is :direct(pairs) and pairs.growth(next) <= max_growth {
    :direct(Frozen.of(pairs.then(next)))
  } else {
    :through(Frozen.of(self), next)
  }
}

pub fn Route.joins(self, source: Id, target: Id) -> Bool {
  claim result == @has(source, target)

  if self is :direct(pairs) { return pairs.has(source, target) }
  @matched(Set.of([source]), Set.of([target])).0.has(source)
}

// Returns the sources that lead to one of the targets, and the targets that they lead to.
pub fn Route.matched(self, sources: Set<Id>, targets: Set<Id>) -> (Set<Id>, Set<Id>) {
  claim @are_matched(sources, targets, result.0, result.1)

  match self {
    :direct(pairs) => pairs.matched(sources, targets)
    :through(front, last) => {
      middles = if F64(sources.size) * front.fan_out() <= F64(targets.size) * last.fan_in() {
        last.matched(front.targets_of(sources), targets).0
      } else {
        last.sources_of(targets)
      }

      prove every source: Id, target: Id {
        @has(source, target)
          == any middle: Id { front.has(source, middle) and last.has(middle, target) }
      }

      prove every middle in middles {
        any target in targets { last.has(middle, target) }
      }

      prove every source in sources {
        every target in targets {
          every middle: Id {
            if front.has(source, middle) and last.has(middle, target) { middles.has(middle) }
          }
        }
      }

      (kept_sources, kept_middles) = front.matched(sources, middles)
      (kept_sources, last.matched(kept_middles, targets).1)
    }
  }
}

pub spec fn Route.are_matched(
  self,
  sources: Set<Id>,
  targets: Set<Id>,
  kept_sources: Set<Id>,
  kept_targets: Set<Id>,
) -> Bool {
  (every source in kept_sources {
    sources.has(source) and any target in targets { @has(source, target) }
  })
    and (every target in kept_targets {
      targets.has(target) and any source in sources { @has(source, target) }
    })
    and every source in sources {
      every target in targets {
        if @has(source, target) { kept_sources.has(source) and kept_targets.has(target) }
      }
    }
}

fn Route.targets_of(self, sources: Set<Id>) -> Set<Id> {
  claim every source in sources {
    every target: Id {
      if @has(source, target) { result.has(target) }
    }
  }

  match self {
    :direct(pairs) => pairs.targets_of(sources)
    :through(front, last) => last.targets_of(front.targets_of(sources))
  }
}

// The records that are reached after some of a route's relations, in order.
pub data Partway { steps: Size, ids: List<Id> }

// Follows the route from its sources, or back from its targets. It stops before the last relation,
// or before one that would take too many lookups.
pub fn Route.partway(self, start: Set<Id>, is_forward: Bool, max_effort: F64) -> Partway {
  var relations = @relations()
  if not is_forward { relations.reverse() }

  var reached = copy start, steps = 0
  for pairs in relations[..relations.size - 1] {
    effort = if is_forward { pairs.count_from(reached) } else { pairs.count_to(reached) }
    if F64(effort) >= max_effort { break }
    reached = if is_forward { pairs.targets_of(reached) } else { pairs.sources_of(reached) }
    steps += 1
  }

  Partway { steps, ids: reached.keys().sorted() }
}

fn Route.relations(self) -> List<Frozen<Pairs>> {
  match self {
    :direct(pairs) => [pairs]
    :through(front, last) => front.relations() + [last]
  }
}

// Estimates how many lookups `matched` would make, for sets of these sizes.
pub fn Route.effort(self, sources: Size, targets: Size) -> F64 {
  match self {
    :direct(pairs) => pairs.effort(sources, targets)
    :through(front, last) => min(F64(sources) * front.fan_out(), F64(targets) * last.fan_in())
  }
}

fn Route.fan_out(self) -> F64 {
  match self {
    :direct(pairs) => pairs.fan_out()
    :through(front, last) => front.fan_out() * last.fan_out()
  }
}
