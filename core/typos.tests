import random

fn edits_between(text: Str, name: Str) -> Size? { NameIndex.new([name]).near(text, 2).get(name) }

test edits_between {
  "ann", "ann"       => 0
  "an", "ann"        => 1
  "anne", "ann"      => 1
  "zoe", "zoë"       => 1
  "sma", "sam"       => 1
  "明王", "王明"     => 1
  "payrl", "payroll" => 2
  "aslse", "sales"   => 2
  "pay", "payroll"   => none
  // This would take two, if a character could be added between two that were swapped.
  "ca", "abc"        => none
}

// The textbook table, which has the distance between each start of one and each start of the other.
fn distance(a: [u8], b: [u8]) -> Int {
  var cells = List.filled_by(a.size + 1, i => List<Int>.filled_by(b.size + 1, j => i + j))
  for i in 0..a.size {
    for j in 0..b.size {
      var best = min(cells[i][j + 1], cells[i + 1][j]) + 1
      best = min(best, cells[i][j] + if a[i] == b[j] { 0 } else { 1 })
      if i > 0 and j > 0 and a[i] == b[j - 1] and a[i - 1] == b[j] {
        best = min(best, cells[i - 1][j - 1] + 1)
      }

      cells[i + 1][j + 1] = best
    }
  }

  cells[a.size][b.size]
}

fn draw_word(edit rng: random.Rng) -> Text {
  List.filled_by(rng.below(7), _ => ["a", "b", "c"][rng.below(3)]).join("")
}

test "the index finds just what measuring each name would" (seed: u32) {
  var rng = random.new(seed)
  names = Set.of(List.filled_by(rng.below(100), _ => draw_word(edit rng))).keys()
  text = draw_word(edit rng)
  measured = names.map(name => (name, distance(text, name))).sorted()
  for limit in 0..=2 {
    expect NameIndex.new(names).near(text, limit).map((name, edits) => (name, Int(edits))).sorted()
      == measured.filter(pair => pair.1 <= limit)
  }
}
