import ./pairs { Pairs }

fn route_of(related: [(Id, Id)]) -> Route {
  var pairs = Pairs.new()
  for (source, target) in related { pairs.add(source, target) }
  :direct(Frozen.of(pairs))
}

fn fitting_ids(cells: [List<Id>], ties: [Tie]) -> List<List<Id>> {
  fitting(cells.map(ids => Frozen.of(Set.of(ids))), ties).map(ids => ids.keys().sorted())
}

test "the last cell of a chain narrows the first" {
  route = route_of([(1, 3), (2, 4), (3, 5), (4, 6)])
  ties = [Tie { from: 0, to: 1, route }, Tie { from: 1, to: 2, route }]
  expect fitting_ids([[1, 2], [3, 4], [6]], ties) == [[2], [4], [6]]
  expect fitting_ids([[1, 2], [3, 4], [5, 6]], ties) == [[1, 2], [3, 4], [5, 6]]
  expect fitting_ids([[1], [3, 4], [6]], ties) == [[], [], []]
}

test "a candidate with a partner at every tie of a ring may still not fit" {
  differs = route_of([(0, 1), (1, 0), (2, 2)])
  ties = List.filled_by(3, at => Tie { from: at, to: (at + 1) % 3, route: differs })
  expect fitting_ids([[0, 1], [0, 1], [0, 1]], ties) == [[], [], []]
  expect fitting_ids([[0, 1, 2], [0, 1, 2], [0, 1, 2]], ties) == [[2], [2], [2]]
}

type Three = Int where 0 <= it < 3
type Four = Int where 0 <= it < 4

// Each bit says whether a pair is left out of the relation.
data DrawnTie { from: Four, to: Four, bits: [Bool; 9] }

test "it agrees with trying every reading" (left_out: List<(Four, Three)>, drawn: List<DrawnTie>) {
  cells = List.filled_by(4, cell => List<Id>
    .filled_by(3, id => id)
    .filter(id => { not left_out.first_items(4).has((cell, id)) }))

  tables = drawn.map(tie => {
    route_of(List<(Id, Id)>
      .filled_by(9, bit => (bit / 3, bit % 3))
      .filter(((a, b)) => { not tie.bits[a * 3 + b] }))
  })

  var expected = List.filled(4, Set<Id>())
  for number in 0..81 {
    reading = [number % 3, number / 3 % 3, number / 9 % 3, number / 27]
    if List.filled_by(4, at => cells[at].has(reading[at])).has(false) { continue }
    if drawn.any(tie => tie.bits[reading[tie.from] * 3 + reading[tie.to]]) { continue }
    for at, id in reading { expected[at].add(id) }
  }

  var ties = List<Tie>()
  for at, tie in drawn {
    ties.push(Tie { from: tie.from, to: tie.to, route: tables[at] })
  }

  expect fitting_ids(cells, ties) == expected.map(ids => ids.keys().sorted())
}
