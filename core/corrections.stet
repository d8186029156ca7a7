// A person's corrections, each bound to the way that its rows were typed.
import json { Json }
import ./context { Scope }
import ./layout { PlacedColumn }
import ./names { fold }

// What some cells should have said. It holds no keys or positions, so it can be saved and used with
// a later sheet and catalog.
pub type Correction { pub readonly text: Text, internal readonly covers: List<Covered> }

pub Correction is Json
Correction is Equal

// The cell under `heading`, in any row that was typed like one of `rows`. Those have a text for
// each of `headings`. All of it is folded.
internal data Covered { heading: Text, headings: List<Text>, rows: List<List<Text>> }
  where rows.all(row => row.size == headings.size), "needs a text for each heading"

internal fn correction(take text: Text, take covers: List<Covered>) -> Correction {
  Correction { text, covers }
}

// The corrections to the column at one place. `last` has the position of the last one for each way
// that a row was typed, and `mentioned` has what the column's own cell said in those rows.
internal data Lookup { place: Size, last: Map<[Text], Size>, mentioned: Set<Str> }

internal fn Lookup.new(scope: Scope, placed: PlacedColumn, corrections: [Correction]) -> Lookup {
  from corrections
  claim result.place == placed.place and result.is_from(scope, placed.column.heading, corrections)

  own = scope.places.find(placed.place) else panic("a scope has its group's columns")
  heading = fold(placed.column.heading)
  var lookup = Lookup { place: placed.place, last: Map(), mentioned: Set() }
  for at, each in corrections {
    invariant lookup.place == placed.place
      and lookup.is_from(scope, placed.column.heading, corrections)

    for covered in each.covers {
      if covered.heading != heading or covered.headings != scope.headings { continue }
      for typed in covered.rows {
        lookup.last[typed] = at
        lookup.mentioned.add(typed[own])
      }
    }
  }

  lookup
}

// Most rows have no corrections, and this saves folding all their cells.
internal fn Lookup.mentions(self, typed: [Text]) -> Bool {
  not @mentioned.is_empty() and @mentioned.has(fold(typed[@place]))
}

// The rest of this file is for the claims.

internal spec fn Lookup.is_from(
  self,
  scope: Scope,
  heading: Str,
  corrections: [Correction],
) -> Bool {
  every folded, at in @last {
    at < corrections.size and corrections[at].has(scope, heading, folded)
  }
}

internal spec fn Correction.has(self, scope: Scope, heading: Str, folded: [Text]) -> Bool {
  any covered in @covers {
    covered.heading == fold(heading)
      and covered.headings == scope.headings
      and any saved in covered.rows { saved == folded }
  }
}
