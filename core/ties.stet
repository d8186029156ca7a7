// Turns a layout's links into ties between its columns, and finds which columns they join.
import ./catalog { Catalog }
import ./layout { Layout, LayoutError, Link }
import ./pairs { Id }
import ./routes { Route }
import ./solver { Tie }

// A conflict is blamed on the earliest ties that make one. A `then` link usually repeats what
// shorter links say, whose conflicts more rows share, so its tie comes after theirs.
pub fn ties_of(layout: Layout, catalog: Catalog) -> List<Tie> fails LayoutError {
  claim if succeeds { are_ties_of(layout, result, catalog) }

  layout.links
    .map(link => (not link.then.is_empty(), tie_for(layout, link, catalog)))
    .sorted_by(((has_then, _)) => has_then)
    .map(((_, tie)) => tie)
}

fn tie_for(layout: Layout, link: Link, catalog: Catalog) -> Tie fails LayoutError {
  claim if succeeds { is_tie_for(layout, link, catalog, result) }

  source = layout.index_of(link.from)
  target = layout.index_of(link.to)
  if source == target { fail :linked_to_itself(link.from) }

  first = catalog.relation(link.relation) else fail :unknown_relation(link.relation)
  check_end(link.relation, first.from, layout.columns[source].collection)

  var route = Route.direct(first.pairs), reached = first.to
  for step, name in link.then {
    invariant every a: Id, b: Id {
      route.has(a, b) == catalog.leads(link.relation, link.then[..step], a, b)
    }

    next = catalog.relation(name) else fail :unknown_relation(name)
    check_end(name, next.from, reached)
    route = route.then(next.pairs)
    reached = next.to
  }

  check_end(link.then.last() else link.relation, reached, layout.columns[target].collection)
  Tie { from: source, to: target, route }
}

fn check_end(relation: Str, needs: Str, gets: Str) fails LayoutError {
  if needs != gets { fail :wrong_relation(relation, needs, gets) }
}

// Returns the sets of columns that the ties join together, each in the layout's order.
pub fn linked_sets(column_count: Size, ties: [Tie]) -> List<List<Size>> {
  claim every members in result { is_linked_set(members, ties) }
  claim every index in 0..column_count {
    any members in result { members.has(index) }
  }

  claim every later in 0..result.size {
    every earlier in 0..later {
      every index in result[earlier] { not result[later].has(index) }
    }
  }

  var labels = List.filled_by(column_count, index => index)
  for at, tie in ties {
    invariant labels.size == column_count
    invariant every done in ties[..at] {
      done.from < column_count and done.to < column_count and labels[done.from] == labels[done.to]
    }

    kept = labels[tie.from]
    merged = labels[tie.to]
    for edit label in labels {
      if label == merged { label = kept }
    }
  }

  indexes = List<Size>.filled_by(column_count, index => index)
  by_label = indexes.group_by(index => labels[index])
  prove every tie in ties { labels[tie.from] == labels[tie.to] }
  prove every index in 0..column_count { indexes[index] == index and indexes.has(index) }
  prove every label, members in by_label {
    every index in 0..column_count { members.has(index) == (labels[index] == label) }
  }

  by_label.values()
}

// Returns the ties that have both ends among the members, with those ends as positions in
// `members`.
pub fn ties_among(ties: [Tie], members: [Size]) -> List<Tie> {
  claim every tie in ties {
    if members.find(tie.from) is some(source) and members.find(tie.to) is some(target) {
      any kept in result {
        kept.from == source and kept.to == target and identical(kept.route, tie.route)
      }
    }
  }

  claim are_ties_among(result, ties, members)

  ties.filter_map(tie => {
    Tie { from: try members.find(tie.from), to: try members.find(tie.to), route: tie.route }
  })
}

// The rest of this file is for the claims.

internal spec fn is_route_for(link: Link, catalog: Catalog, route: Route) -> Bool {
  every source: Id, target: Id {
    route.has(source, target) == link.holds(catalog, source, target)
  }
}

// The tie joins the link's two columns, and has just the pairs that its relations lead between.
spec fn is_tie_for(layout: Layout, link: Link, catalog: Catalog, tie: Tie) -> Bool {
  layout.joins(link, tie.from, tie.to) and is_route_for(link, catalog, tie.route)
}

// There's a tie for each link, and no other.
internal spec fn are_ties_of(layout: Layout, ties: [Tie], catalog: Catalog) -> Bool {
  (every link in layout.links {
    any tie in ties { is_tie_for(layout, link, catalog, tie) }
  })
    and every tie in ties {
      any link in layout.links { is_tie_for(layout, link, catalog, tie) }
    }
}

// No column is there twice, and no tie has just one end there.
internal spec fn is_linked_set(members: [Size], ties: [Tie]) -> Bool {
  (every later in 0..members.size {
    every earlier in 0..later { members[earlier] < members[later] }
  }) and every tie in ties { members.has(tie.from) == members.has(tie.to) }
}

// No tie among the members is lost, and none is invented.
internal spec fn are_ties_among(among: [Tie], ties: [Tie], members: [Size]) -> Bool {
  (every tie in ties {
    if members.has(tie.from) and members.has(tie.to) {
      any kept in among { is_renumbered(kept, tie, members) }
    }
  })
    and every kept in among {
      any tie in ties { is_renumbered(kept, tie, members) }
    }
}

spec fn is_renumbered(kept: Tie, tie: Tie, members: [Size]) -> Bool {
  members.get(kept.from) == tie.from
    and members.get(kept.to) == tie.to
    and identical(kept.route, tie.route)
}
