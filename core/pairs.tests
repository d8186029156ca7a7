type Few = Int where 0 <= it < 6

test "matched keeps just the records that have a partner" (
  related: List<(Few, Few)>,
  sources: List<Few>,
  targets: List<Few>,
) {
  var pairs = Pairs.new()
  for (source, target) in related { pairs.add(source, target) }

  expect pairs.matched(ids(sources), ids(targets))
    == (
      ids(sources.filter(source => targets.any(target => related.has((source, target))))),
      ids(targets.filter(target => sources.any(source => related.has((source, target))))),
    )
}

fn ids(numbers: [Few]) -> Set<Id> { Set.of(numbers.map(number => Id(number))) }
