import random
import ./groups { groups_of }
import ./layout { Column, Layout }
import ./pairs { Id, Pairs }
import ./routes { Route }

const record_count = 5
const column_count = 5

// The last of these names has too many records to list.
const known_names: List<Text> = ["0", "1", "2", "3", "4", "even", "odd", "any"]

fn numbers() -> Catalog {
  var catalog = Catalog.new()
  catalog.add_collection("number")
  for key in 0..300 {
    catalog.add_record("number", "{key}", "{key}")
    if key < record_count {
      catalog.add_alias("number", "{key}", ["even", "odd"][key % 2])
    }

    catalog.add_alias("number", "{key}", "any")
  }

  catalog
}

fn draw_pairs(edit rng: random.Rng) -> Frozen<Pairs> {
  var pairs = Pairs.new()
  for _ in 0..rng.between(4, 16) { pairs.add(rng.below(record_count), rng.below(record_count)) }
  Frozen.of(pairs)
}

// Its long routes aren't listed as pairs, which a layout only allows in a large catalog.
fn draw_group(edit rng: random.Rng, catalog: Catalog) -> Group {
  header = List.filled_by(column_count, at => "{at}")
  columns = header.map(heading => Column { heading, collection: "number" })
  groups = groups_of(Layout { columns, links: [] }, catalog, header)
  ties = List.filled_by(rng.between(1, 6), _ => {
    var route = Route.direct(draw_pairs(edit rng))
    for _ in 0..rng.below(3) { route = :through(Frozen.of(route), draw_pairs(edit rng)) }
    source = rng.below(column_count)
    Tie { from: source, to: (source + 1 + rng.below(column_count - 1)) % column_count, route }
  })

  Group { ..groups[0], columns: groups.flat_map(group => group.columns), ties }
}

fn solved_whole(
  catalog: Catalog,
  group: Group,
  texts: [Text],
  tried: [Size],
  ids: Candidates,
) -> List<Id> {
  members = List<Size>
    .filled_by(column_count, at => at)
    .filter(at => tried.has(at) or known_names.has(texts[at]))
  cells = members.map(at => if tried.has(at) { ids } else { catalog.named("number", texts[at]) })
  first = members.find(tried[0]) else panic("a tried cell is a member")
  solver.fitting(cells, ties_among(group.ties, members))[first].keys().sorted()
}

test "the first trial of each outline gives what fits the whole of any row with that outline" (
  seed: u32,
) {
  var rng = random.new(seed), known = Map<Outline, List<Id>>()
  catalog = numbers()
  group = draw_group(edit rng, catalog)
  ids = Frozen.of(Set.of(List<Id>.filled_by(record_count, id => id)))
  tried: List<Size> = if rng.below(4) == 0 { [1, 3] } else { [rng.below(column_count)] }

  words = known_names + ["", "unknown"]
  var texts = List.filled(column_count, Text("even"))
  for _ in 0..100 {
    texts[rng.below(column_count)] = words[rng.below(words.size)]
    expected = solved_whole(catalog, group, texts, tried, ids)
    if Trial.new(catalog, group, texts, tried) is some(trial) {
      found = known.get_or_insert_by(trial.outline(), () => trial.fitting(ids).keys().sorted())
      expect found == expected
    } else {
      expect expected == []
    }
  }
}
