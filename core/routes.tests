type Few = Int where 0 <= it < 4

fn pairs_of(related: [(Few, Few)]) -> Frozen<Pairs> {
  var pairs = Pairs.new()
  for (source, target) in related { pairs.add(source, target) }
  Frozen.of(pairs)
}

fn ids(numbers: [Few]) -> Set<Id> { Set.of(numbers.map(number => Id(number))) }

test "following a route finds the same as listing its pairs" (
  steps: [List<(Few, Few)>; 3],
  sources: List<Few>,
  targets: List<Few>,
) {
  var listed = pairs_of(steps[0]), followed = Route.direct(listed)
  for step in steps[1..] {
    listed = Frozen.of(listed.then(pairs_of(step)))
    followed = :through(Frozen.of(followed), pairs_of(step))

    expect followed.matched(ids(sources), ids(targets))
      == listed.matched(ids(sources), ids(targets))
    for source in 0..4 {
      for target in 0..4 {
        expect followed.joins(source, target) == listed.has(source, target)
      }
    }
  }
}
