# Notes

## Rules that must always hold
Rules 1 to 9 are about the sheet as it's corrected.
1. A name becomes a key only when exactly one of its records fits the rest of its row, or when a
   person's answer leaves exactly one. Nothing is guessed.
2. The keys that I get for a row never break a relation that I declared between its columns.
3. My answer about a name is used only in rows with the same context. That's its linked cells, their
   `context` cells, and the cells that a shared `context` name brings in. A name that isn't shared
   brings in none, and the order and spelling of my layout's headings are no part of it.
4. I'm never asked about a name that its row already settles, unless rule 7 needs it. A question
   offers every record that could be meant, and none that the row rules out.
5. No name is dropped silently: it gets a key, or its row is listed in a question.
6. Rows that have the same ambiguous name in the same context share one question.
7. A name never gets a record other than the one that my last answer about it chose. README.md
   says when an answer is about a name.
8. If the catalog and layout haven't changed since my answers were given, each bears on just the
   question that it answered, and I'm asked nothing again.
9. Answering every ambiguous question, round after round, ends with none left.
10. The keys and questions are just those that I'd get, with no corrections, by retyping the cells
    that the report lists.
11. A cell is changed only by my own correction, for a row that was typed the same way, and linked
    cells that can all be right as typed are never changed. Of the corrections for one cell, the
    last counts, and they never chain. README.md says when rows are typed the same way.
12. A cell is read as a blank exactly when its text is blank, or the whole of it is one of my blank
    words and names no record of its column's collection. An empty cell stays blank even if only one
    record could go there, or a record's name is empty.

## Other rules
### Names and sheets
- These are ignored in names, aliases, headings and `context` cells: U+00AD, U+061C, U+200B, U+200E,
  U+200F, U+202A to U+202E, U+2060, U+2066 to U+2069 and U+FEFF. U+200C and U+200D count. An answer
  that was saved with an ignored mark in its name or context is read as if it had none.
- Keys, and the names of collections and relations, match exactly. A key that's typed in a cell
  isn't a name, unless it was added as an alias.
- An alias counts the same as a record's own name, and applies in every context.
- A sheet is refused if it lacks or repeats a heading that the layout uses, or if any row is wider
  or narrower than the header.
- `Report` and `Layout` may gain fields that have defaults. A pattern that takes one apart should
  end in `..`, or it stops compiling when they do.

### Questions
- An unknown name or a conflict holds back all its linked cells, and other columns still resolve.
  Among linked cells, unknown names are reported before a conflict.
- Of several linked ambiguous names, the one with the most choices is asked about first, and in a
  tie, the one that's earliest in the layout. Names that would overrule an answer come before
  those, in the layout's order.
- Rows that had different keys before still share one question, which gives the first row's earlier
  key.

### Answers
- When a `context` name gains its first namesake or loses its last, an answer lapses only if a cell
  that isn't blank starts or stops counting.
- A context may lead back to the name that's asked about, which then brings in cells like any other
  shared name. If Person and City are each other's `context`, and "Sam" and "Springfield" are both
  shared, Sam's linked cells count as text. So "Fin" and "Finance" make separate questions.
- An empty cell is never a shared name.
- A cell that's only brought in isn't a `context` cell, so a blank word there is a blank. Where Team
  "Accounts" brings in Dept, rows with "n/a" and with nothing there share a question.
- An answer doesn't record its row's blank cells or the links' relations, so it can apply under
  another layout. One that no row needs is ignored.
- An answer doesn't count as "used" when just its own record fits, even if it answered a question
  with one choice. So confirming Person doesn't drop an earlier answer about Team, which is asked
  about next. A name may also be confirmed twice, if a linked cell is settled in between.

### Corrections
- A correction may only say a blank word if the catalog has that name.
- A correction's text is used and listed as I gave it. It's checked against the catalog when it's
  made, and if its name has gone since, the cell is an unknown name, or a blank if it's a blank
  word.
- A saved correction that blanks a blank word is used and listed while the linked cells have some
  other unknown name or conflict as typed.
- A correction is used only where the cells that count have just the same headings, in any order.
  Unlike an answer, it lapses if a linked or `context` column is added or dropped, even a blank one.
- A cell whose correction is the name that was typed, in any case or spacing, stays as typed and
  isn't listed. So that undoes a correction.
- A correction for which I pick no rows changes nothing.
- Picking a cell for an unknown name is refused, and so is correcting an ambiguous one.

### Suggestions
- A suggestion's characters are code points, and its "earliest column" goes by the layout.
- An empty name or alias is never suggested.
- If several cells of a row hold an unknown name, a suggestion has to fit in all of them at once.
- Where namesakes are spelled differently, an unknown name is offered the spelling that the catalog
  was given first, and a conflict that of the record which fits the suggestion's first row.
