// A person's corrections, each bound to the way that its rows were typed.
import json { Json }
import ./layout { Group }
import ./names { fold }

// What some cells should have said. It holds no keys or positions, so it can be saved and used with
// a later sheet and catalog.
pub type Correction { pub readonly text: Text, internal readonly covers: List<Covered> }

pub Correction is Json
Correction is Equal

// The cell under `heading`, in any row that was typed like one of `rows`. Those have a text for
// each of `headings`. All of it is folded.
internal data Covered { heading: Text, headings: List<Text>, rows: List<List<Text>> }

internal fn correction(take text: Text, take covers: List<Covered>) -> Correction {
  Correction { text, covers }
}

// The cells in which two rows have to match, for a correction in one group to reach both. They're
// in the order of their folded headings, so that it doesn't matter how a sheet or layout has them.
internal data Scope { headings: List<Text>, places: List<Size> }

internal fn Scope.new(group: Group, header: [Text]) -> Scope {
  var all = Set.of(group.columns.map(placed => placed.place))
  for (_, place) in group.context.given + group.context.deciding { all.add(place) }

  places = all.keys().sorted_by(place => fold(header[place]))
  Scope { headings: places.map(place => fold(header[place])), places }
}

internal fn Scope.names(self, typed: [Text]) -> List<Text> {
  @places.map(place => fold(typed[place]))
}

// Returns the position of the last correction to one column, for each way that a row was typed.
internal fn Scope.last_for(self, heading: Str, corrections: [Correction]) -> Map<[Text], Size> {
  from corrections

  folded = fold(heading)
  var last = Map<[Text], Size>()
  for at, each in corrections {
    for covered in each.covers {
      if covered.heading != folded or covered.headings != @headings { continue }
      for typed in covered.rows { last[typed] = at }
    }
  }

  last
}
