# byname
Imported sheets say "Springfield" or "Accounts" where the database wants a key, and several records
may share that name. This package gathers the candidates for each cell, and removes those that can't
fit the row's other cells. It returns the keys, and a short list of questions about what's left.

Add it with `stet add PATH_TO_THIS_FOLDER imports/byname`.

```stet
import imports/byname { Answer, Catalog, Column, Layout, Link }
import csv

fn main() {
  var catalog = Catalog.new()
  catalog.add_collection("department")
  catalog.add_record("department", key: "D1", name: "Finance")
  catalog.add_record("department", key: "D2", name: "Sales")
  catalog.add_alias("department", key: "D1", alias: "Fin")

  catalog.add_collection("team")
  catalog.add_record("team", key: "T1", name: "Accounts")
  catalog.add_record("team", key: "T2", name: "Accounts")

  catalog.add_relation("belongs to", from: "team", to: "department")
  catalog.relate("belongs to", "T1", "D1")
  catalog.relate("belongs to", "T2", "D2")

  layout = Layout {
    columns: [
      Column { heading: "Team", collection: "team" },
      Column { heading: "Dept", collection: "department" },
    ],
    links: [Link { from: "Team", relation: "belongs to", to: "Dept" }],
  }

  sheet = csv.rows("Team,Dept,Amount\nAccounts,fin,10\nAccounts,,20\nACCOUNTS,,30\n", ',')
  first = byname.resolve(catalog, layout, sheet[0], sheet[1..])

  var answers = List<Answer>()
  for question in first.questions {
    Console.print("{question.rows} {question.issue}")  // [1, 2] Which Team "Accounts" is meant?

    // Show found.choices to a person. Here, they pick T2.
    if question.issue is :ambiguous(found) { answers.push(found.answer("T2")) }
  }

  report = byname.resolve(catalog, layout, sheet[0], sheet[1..], answers)
  for row in 0..report.rows.size {
    keys = report.keys(row) else panic("row {row} still has a question")
    Console.print(keys.map(key => key else "-").join(" "))  // T1 D1, then T2 - twice
  }
}
```

demo/main.stet is a longer example, with all three kinds of question.

## The catalog and the layout
A `Catalog` holds collections of records, their aliases and the relations between them. Names match
whatever their case and however much space is around their words, but accents and punctuation count.
Zero-width spaces, direction marks and the other unseen characters that NOTES.md lists are ignored.
Turkish İ and ı need an alias, since I is taken as the capital of i. A relation may be many-to-many,
and may go from a collection to itself.

A `Layout` says which columns hold names, and which relations link them. **A relation only applies
where a `Link` says so,** since a sheet's "Billed to" needn't be its team's own department.
- A link to a blank cell asks nothing. To tie a city to its country when the state is blank, or has
  no column, add `Link { from: "City", relation: "is in", then: ["is part of"], to: "Country" }`.
- If people tell namesakes apart by a column that holds no names, say so, as in
  `Column { heading: "Customer", collection: "person", context: ["Email"] }`. Otherwise one answer
  would cover every John Smith whose linked cells are the same.

## Words that mean a blank
If people type "n/a" or a dash where they have nothing to say, list those words in the layout. It
has none unless you do.

```stet fragment
layout = Layout { columns, links, blank_words: ["n/a", "none", "-"] }
```

Unless it names a record, a cell that holds one is read as an empty cell is, for links,
questions, saved answers and suggestions. The report has it as `:blank`, and doesn't list it as
corrected. The whole cell has to match, as names do, so " N/A" is a blank and "n/a yet" isn't.
- A `context` cell still counts as its text, so an e-mail of "n/a" and an empty one are different
  contexts.
- So does every cell when rows are compared for a correction, so adding words doesn't make yours
  lapse. But if "n/a" was all that was wrong with its linked cells, they can now be right as typed.
  It's then a blank, even if you had corrected it to a name, and your corrections of those linked
  cells are no longer used either.
- **A record wins over a word of the same name.** If Namibia has the alias "NA", then "NA" is an
  ordinary name in a column of countries, even where that makes a conflict. That goes for answers,
  corrections and suggestions too. In other columns it's still a blank.

## The report
`report.rows` has a cell for each column of the layout, which is `:key(key)`, `:blank` or `:open`.
`report.keys(row)` returns a row's keys only if none of its cells is open. Rows count from 0, after
the header. Every row that has an open cell is in a question, and the questions that hold up the
most rows come first.

| `question.issue` | What it means | What settles it |
|-|-|-|
| `:ambiguous(found)` | Several records fit, or just one that would overrule an answer. `found.choices` lists them. | Pass `found.answer(key)` to `resolve`. |
| `:unknown(collection, name)` | No record has this name. | Pass a correction, or add an alias or a record. |
| `:conflict(cells)` | These cells can't all be right. | Pass a correction, or mend the catalog. |

Where a row's links break in several ways, one conflict is asked about at a time. Links that have a
`then` count as if they were listed last, in their own order. Otherwise the links' order decides
which conflict it is, with earlier links blamed in preference to later ones.

Linked names are asked about one at a time, since one answer often settles the others. So call
`resolve` again, with all the answers so far, until no questions are left.

**An answer is reused** only for the same name in the same column, with the same context. That's
every cell that's linked to it, directly or through others, and any `context` columns. A settled
linked cell counts as its record, so "Fin" and "Finance" are the same context, but a `context` cell
always counts as its text. If that's an unlinked name which several records share, it brings in the
texts of its own linked cells and their `context` cells, where a shared name does the same in turn.
A `context` name that isn't shared brings in no others.

## Saved answers
Answers can be saved with `json.encode` for the next import. Keep them in the order that they were
given, since of the answers about a name, only the last counts. Whichever records fitted at the
time, an answer is *about* a name in a row when:
- The headings, the name, the blank cells and the `context` cells match. Headings match as names do,
  in any order, and that goes for answers that earlier versions saved.
- So do the cells that shared `context` names bring in. Where columns are each other's `context`,
  those can be the name's own linked cells. If they were brought in then, it's enough that they
  have the same texts now.
- Each linked cell that was settled then has just that record fitting now, and each that was open
  then has the same name now.
- No answer has yet been used in this row for that name, or for one of those open cells.

| What fits now | What happens |
|-|-|
| Several records | The answer is used if it answered today's very question. Otherwise you're asked again. |
| Just the answer's record | The name resolves. |
| Just another record | The name and its linked cells stay open, and you're asked with that one choice. |

That last question reads `Person "Sam" was P1 before, with Team "Payroll". Is P2 meant now?`, and
is answered like any other. Its `found.earlier_key` is "P1", and other questions have none.

The layout's order still decides how cells are shown, and which of two linked names with equally
many choices is asked about or answered first. So after you reorder it, you may be asked about the
other name, and that answer is then used first.

**In these cases a key can change without a question,** because your answer is no longer about the
name:
- You answer for Person, the catalog changes, you answer for the linked Team, and the catalog
  changes back. The older Person answer is used again, and may give Team another record than you
  chose.
- A linked name that was settled comes to mean another record, as when the only Sam who's left
  moves to another team called "Accounts". If just one record fits, the name gets it, even if you
  turned it down.
- A name in a `context` column gains its first namesake or loses its last, so that other cells count
  as the context. If the record that you chose no longer fits, and just one other does, the name
  gets that one.
- You correct a `context` cell. The row then has the corrected text as its context, so it gets your
  answer for that context, even if you've just given this row another. If there's none, and just one
  record fits, the name gets that one.
- You add or drop a linked or `context` column, and the row's cell there isn't blank. If the record
  that you chose no longer fits, and just one other does, the name gets that one. A row may also get
  an answer that you gave for its new context.
- An earlier version saved the answer, and it went by a cell that no longer counts, such as the
  State behind an unshared `context` City. That answer lapses. You're asked again if several records
  fit, but if just one does, the name gets it.
- You add a blank word that an answer went by, in a linked cell or one that decides a `context`
  name. That cell is now blank, so the row gets your answer for rows where it's empty, if you have
  given one. It's the same if the last record to go by a blank word loses that name. If a record
  gains it, your answer for the blank cell is no longer about the row.

## Corrections
A correction settles an unknown name or a conflict, by saying what the cell should have said. Get
one corrector for all of a report's questions, from the same sheet and corrections as the report.

```stet fragment
report = byname.resolve(catalog, layout, header, rows, answers, corrections)
var corrector = byname.corrector_for(catalog, layout, header, rows, corrections)

// Each of these returns a Correction, to add to `corrections` before you resolve again.
corrector.correct(unknown, "John Roy")  // Every cell of that collection that holds the name.
corrector.correct(unknown, "", rows: [0, 2])  // A blank, in some of the question's rows.
corrector.correct(conflict, "Accounts", heading: "Team")  // One of the blamed cells.
```

The text has to be blank, or a name or alias in the column's collection. Any other text, cell or row
fails with a `CorrectionError`. Save corrections with `json.encode`, in the order that they were
made.
- **A correction is used** for its cell in each row, of any sheet, that was typed like a row that it
  covered. The text has to match, as names do and under the same headings, in the cell, its linked
  cells and their `context` cells. Where a `context` column holds names, the cells that decide them
  always count too. What's compared is what was typed, before any correction.
- It's used only while the cell and its linked cells, as typed, have an unknown name or a conflict.
- Of the corrections for one cell, the last counts. So correcting a corrected cell replaces its
  correction, and they never chain.
- The sheet is then read as if you had retyped those cells, for narrowing, questions, `context`
  cells and saved answers. A correction gives a name, and never chooses among namesakes.

`report.corrected` lists each cell that was read as other than typed, with its `row`, `heading`,
`typed` text and new `text`, by row and then in the layout's order.

## Suggestions
`corrector.suggestions(question)` returns up to five. Each has a `text` as the catalog spells it,
the cell's `heading` if it's for a conflict, and the question's `rows` that it fits.
`corrector.accept(question, suggestion)` returns the correction for just those rows.
- **An unknown name** is offered its collection's names and aliases that are within two edits, or
  one if it has fewer than five characters, in the form in which names are compared. An edit adds,
  drops or changes a character, or swaps two neighbors, and edits don't overlap. A name fits a row
  if, with it typed in, the linked cells can all be right, taking other unknown names as blank.
- **A conflict** is offered a record's own name for a blamed cell, in the rows where that's the only
  record of the whole collection that would let the linked cells all be right.

Answers play no part, and namesakes make one suggestion. Those that fit the most rows come first,
then those with the fewest edits or the earliest column, and then by the compared form's code
points.

## What's proved, and what's tested
These are **proved** of every report that `resolve` returns, for any catalog, layout, sheet, answers
and corrections. The claims are on `resolve`, and core/rules.stet defines their terms. The rules for
keys, answers and questions are about the sheet that you'd get by retyping the cells in
`report.corrected`.

Keys and blanks:
- Where both ends of a link have keys, its relation holds, through any number of `then` steps.
- A key's record goes by the cell's name and fits the linked cells, even where links form a ring.
  Any other record that fits was ruled out by one of your answers.
- A name that exactly one record fits gets its key, unless an answer about it or a linked name chose
  a record other than the only one that now fits there.
- A cell is `:blank` exactly when its text is blank, or the whole of it matches a blank word that
  isn't a name or alias in its column's collection.

Answers:
- An answer only rules a record out for the same name in the same column, with the same context.
  Each linked cell has to be blank in both rows, or mean the same record, or have the same name and
  mean one of the records that fitted it then. Each `context` cell's text has to match. Headings
  are compared as names are.
- A blank word that names no record counts as a blank in a linked cell, and as its text in a
  `context` cell.

Questions:
- A row that has an open cell is listed in a question.
- A question about an ambiguous name only lists rows that have that name and context.
- Its choices all fit, and it leaves out no record that fits unless an answer ruled it out.
  `found.answer` accepts just those choices.
- It has at least two choices, or one where an answer about the name chose another record.
- You haven't answered it already, unless you've since answered a different question about that
  name.
- An unknown name or a conflict is only reported for a row whose names can't all be right.

Corrections:
- A cell in `report.corrected` shows what was typed there, and the text of one of your corrections.
- That correction is for the same heading, and covers a row that was typed like this one in the
  linked cells and their `context` cells. Here a blank word counts as its text.
- No cell is changed in a row whose names can all be right as typed.

It's also proved that `report.keys` gives a row's keys exactly when no cell is open, that
`add_record` and `add_alias` add that one name and lose no other, and that a `relate` which succeeds
does the same for a pair.

The proofs stop short of these, which are **only tested**:
- **Spelling.** Which spellings match, and which are blank. The claims use the code's own `fold` for
  that, and assume that it returns.
- **What's accepted.** That a valid layout, sheet or pair for `relate` is accepted, and that others
  are refused with the right error.
- **Unlinked columns.** That they don't hold one another back, or keep a correction in use for cells
  that can be right as typed, and that each of a row's unlinked problems gets its own question.
- **That your last answer wins.** It settles its rows on the key that you chose, and the name never
  gets another record without a question. The claims on `resolve` would let an older answer be used,
  and they allow the question "Is P2 meant now?" without requiring it.
- **When you're asked.** That rows with the same context share one question, that a question comes
  back when its choices change, that nothing is asked again while the catalog and layout are
  unchanged, and that answering every question ends with no ambiguous ones.
- **The rest of a context.** That the cells which decide a `context` name have to match too, for
  answers and for corrections. That for answers only a shared name brings them in, and a blank word
  there is a blank unless it names a record.
- **Other layouts.** That an answer is still used, and its question isn't asked again, once the
  headings are reordered or respelled. Also that it isn't used under a layout that lacks a cell
  which it went by.
- **What a question shows.** Its cells, names and `earlier_key`, whether it's an unknown name or a
  conflict, and which cells a conflict blames. Also which name is asked about first, and the order
  of the questions.
- **That corrections take effect.** Each is used wherever it should be, the last one counts, and the
  keys and questions are exactly those of the retyped sheet. Also the order of `report.corrected`.
- **All that a corrector does.** Which cells and rows a correction covers, what's refused, and
  what's suggested.
- **Saving.** That answers and corrections read back from JSON as they were saved.
- **Changing a catalog.** That a refused change leaves it as it was, and that one kind of change
  leaves the other kinds alone.
- **Time and memory,** in the cases that Size describes below. Limits has some that take minutes.

Besides examples, the tests compare whole reports with a model that tries every reading, as their
questions are answered. Its random small worlds have `context` columns, links of up to three
relations, shared collections, shuffled headers and various spellings. Their answers are saved, and
used again with other sheets, a catalog that changes and changes back, and a layout that gains blank
words or is reordered and respelled. Corrections and suggestions have models of their own, in the
same worlds.

These are **checked at run time**: a saved answer is refused as it's read if its key wasn't one of
its choices, and so is a correction whose rows don't have a text for each heading. `report.keys`
panics for a row that isn't there. Some indexes and internal assumptions are checked too. It isn't
proved that `resolve` ends, or that it never panics.

## Size
test/large.stet resolves 500,000 different addresses against 520,000 records, which takes about 3
seconds and 500 MB. It takes as long if every row is in conflict.

Rows that repeat are read once. A link with `then` is worked out for the whole catalog on each call,
so pass many rows at a time. If it would have far more pairs than its relations, as from a person
through their department to each colleague, it's followed for each row instead.

Rows only count as repeats if they're spelled alike, so one with "n/a" and one with "none" are each
read. A cell takes one lookup among the blank words, however many there are.

A name's saved answers take one lookup for each pattern of open and settled cells among them,
however many answers there are.

test/misspelled.stet has 500,000 rows, 3,000 misspelled names and 200,000 people. The suggestions
for all its questions take under a second. A corrector indexes a collection when it's first asked
for a suggestion there, so keep it for the other questions. Corrections cost `resolve` one more pass
over the rows, which adds 0.1 to 0.3 seconds to the 0.1 to 0.4 that the retyped sheets take.

Rows share the work of a suggestion if they differ only in cells that make no difference to it, such
as unknown towns, or approvers from the same team. 25,000 such rows take under a second.

Only ambiguous names that are linked in a ring need a search. It's exact, so its time can grow
exponentially with the number of those, counting all of a row's linked rings and the names between
them.

## Limits
REVIEWS.md has inputs for all of these but the last.

These can give a key that you didn't expect:
- A blank word cuts a chain of links, as an empty cell does. "Ann, n/a, Sales" passes though Ann is
  in Finance, unless a `then` link crosses the blank.
- An answer goes by a `context` cell's text, so it's still used if that comes to name a new record.
- A new record can end a correction. Once a Jon Roy joins Payroll, "Jon Roy, Payroll" is his, though
  you had corrected it. But a row that has a typo in a linked cell keeps your correction.
- A correction for one picked row also changes rows that differ only in cells that don't count, such
  as an e-mail that isn't `context`.
- A correction goes by headings, so it's used in a layout that gives them other collections.

These take minutes or gigabytes:
- Correcting a large question one row at a time. 100,000 calls took 130 seconds.
- A `then` link that fans out and in again, as from a person through their colleagues to an office.
  20,000 rows took 130 seconds. A direct relation from department to office avoids that.
- Suggestions in a large alphabet. For 3,000 typos among 200,000 Chinese names, they took 45
  seconds.
- Many questions about a common name, since each has all its choices. 1,000 rows of a name with
  20,000 namesakes, each with its own `context`, used 5.5 GB.
- Suggestions can still be worked out row by row where the cell that differs is in a ring of
  ambiguous names, or where each row has its own combination of large groups, such as team and
  office.
