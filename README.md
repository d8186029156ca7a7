# byname
Imported sheets say "Springfield" or "Accounts" where your database wants a key, and several records
may share that name. This package turns such names into keys. It gathers the records that each cell
could mean, and removes those that can't fit the other cells of its row. It never guesses, so it
returns the keys that it's sure of, and a short list of questions for a person to settle.

## Running an import
An import has four steps.
1. Put your records, and the relations between them, in a `Catalog`.
2. Say in a `Layout` which of the sheet's columns hold names, and which relations link them.
3. Call `resolve`, and show the report's questions to a person. They *answer* a name that several
   records fit, and *correct* a cell that's wrong.
4. Call `resolve` again with all the answers and corrections so far, until no questions are left.

To try it, add the package to your project with `stet add PATH_TO_THIS_FOLDER imports/byname`. Then
save this program as example.stet, and run it with `stet run example.stet`.

```stet
import csv
import imports/byname { Answer, Catalog, Column, Correction, Layout, Link }

const sheet = """
  Team,Dept,Amount
  Accounts,fin,10
  Accounts,,20
  ACCOUNTS,,30
  Accounts,Slaes,40
  """

fn main() {
  var catalog = Catalog.new()
  catalog.add_collection("department")
  catalog.add_record("department", key: "D1", name: "Finance")
  catalog.add_record("department", key: "D2", name: "Sales")
  catalog.add_alias("department", key: "D1", alias: "Fin")

  catalog.add_collection("team")
  catalog.add_record("team", key: "T1", name: "Accounts")
  catalog.add_record("team", key: "T2", name: "Accounts")

  catalog.add_relation("belongs to", from: "team", to: "department")
  catalog.relate("belongs to", "T1", "D1")
  catalog.relate("belongs to", "T2", "D2")

  layout = Layout {
    columns: [
      Column { heading: "Team", collection: "team" },
      Column { heading: "Dept", collection: "department" },
    ],
    links: [Link { from: "Team", relation: "belongs to", to: "Dept" }],
  }

  lines = csv.rows(sheet, ',')
  header = lines[0]
  rows = lines[1..]
  first = byname.resolve(catalog, layout, header, rows)

  var answers = List<Answer>(), corrections = List<Correction>()
  corrector = byname.corrector_for(catalog, layout, header, rows, [])
  for question in first.questions {
    Console.print("rows {question.rows}: {question.issue}")

    // A real program would ask a person. Here they pick T2, and say that "Slaes" means "Sales".
    if question.issue is :ambiguous(found) {
      answers.push(found.answer("T2"))
    } else {
      corrections.push(corrector.correct(question, "Sales"))
    }
  }

  report = byname.resolve(catalog, layout, header, rows, answers, corrections)
  for row in 0..report.rows.size {
    keys = report.keys(row) else panic("row {row} still has a question")
    Console.print("row {row}: {keys.map(key => key else "(blank)").join(" ")}")
  }
}
```

It prints this:

```text
rows [1, 2]: Which Team "Accounts" is meant?
rows [3]: No department is called "Slaes". Which is meant?
row 0: T1 D1
row 1: T2 (blank)
row 2: T2 (blank)
row 3: T2 D2
```

Row 0 needs no question, since only one of the teams called "Accounts" belongs to Finance. Rows 1
and 2 share a question, so one answer settles both. demo/main.stet is a longer example, which has
all three kinds of question and takes the package's suggestions.

Before you rely on saved answers and corrections, read "Keys that you may not expect" below.

## The catalog and the layout
A `Catalog` holds collections of records, their aliases and the relations between them. A relation
may be many-to-many, and may go from a collection to itself.

Names match whatever their case and however much space is around their words, and so do headings.
Accents and punctuation count. Zero-width spaces, direction marks and the other unseen characters
that NOTES.md lists are ignored. Turkish İ and ı need an alias, since I is taken as the capital
of i.

A `Layout` says which columns hold names, and which relations link them. **A relation only applies
where a `Link` says so,** since a sheet's "Billed to" needn't be its team's own department. A cell's
*linked cells* are all those in its row that links join it to, directly or through others.

A link to a blank cell asks nothing. To tie a city to its country when the state is blank, or has no
column, add `Link { from: "City", relation: "is in", then: ["is part of"], to: "Country" }`.

If people tell namesakes apart by a column that holds no names, give that column as `context`, as in
`Column { heading: "Customer", collection: "person", context: ["Email"] }`. Otherwise one answer
would cover every John Smith whose linked cells are the same.

If people type "n/a" or a dash where they have nothing to say, list those words in the layout, as in
`Layout { columns, links, blank_words: ["n/a", "none", "-"] }`. It has none unless you do.
- A cell that holds a blank word is read as an empty cell is, for links, questions, saved answers
  and suggestions. The report has it as `:blank`, and doesn't list it as corrected.
- The whole cell has to match, as names do, so " N/A" is a blank and "n/a yet" isn't.
- A record wins over a word of the same name. If Namibia has the alias "NA", then "NA" is an
  ordinary name in a column of countries, even where that makes a conflict. That goes for answers,
  corrections and suggestions too. In other columns it's still a blank.

## The report and its questions
`report.rows` has a cell for each column of the layout, which is `:key(key)`, `:blank` or `:open`.
`report.keys(row)` returns a row's keys only if none of its cells is open. Rows count from 0, after
the header. Every row that has an open cell is in a question, and the questions that hold up the
most rows come first.

| `question.issue` | What it means | What settles it |
|-|-|-|
| `:ambiguous(found)` | Several records fit, or just one that would overrule an answer. `found.choices` lists them. | Pass `found.answer(key)` to `resolve`. |
| `:unknown(collection, name)` | No record has this name. | Pass a correction, or add an alias or a record. |
| `:conflict(cells)` | These cells can't all be right. | Pass a correction, or mend the catalog. |

Linked names are asked about one at a time, since one answer often settles the others. Likewise,
where a row's links break in several ways, one conflict is asked about at a time. The links' order
decides which, with earlier links blamed in preference to later ones. Links that have a `then` count
as if they were listed last, in their own order.

## Answers
An answer says which record an ambiguous name means. **It's reused only for the same name in the
same column, with the same context.** A name's context is its linked cells, and the `context` cells
of its own column and theirs. A linked cell that's settled counts as its record, so "Fin" and
"Finance" are the same context. A `context` cell always counts as its text, even if that's a blank
word, so an e-mail of "n/a" and an empty one are different contexts. A `context` column that holds
names can make more cells count, as "Exactly when answers and corrections are used" explains.

Save the answers with `json.encode`, and pass them to the next import too. Keep them in the order
that they were given, since of the answers about a name, only the last counts. If the catalog has
changed in the meantime, what happens depends on which records fit the name now.

| What fits now | What happens |
|-|-|
| Several records | The answer is used if it answered today's very question. Otherwise you're asked again. |
| Just the answer's record | The name resolves. |
| Just another record | The name and its linked cells stay open, and you're asked with that one choice. |

That last question reads `Person "Sam" was P1 before, with Team "Payroll". Is P2 meant now?`, and
is answered like any other. Its `found.earlier_key` is "P1", and other questions have none.

## Corrections
A correction settles an unknown name or a conflict, by saying what the cell should have said. Get
one corrector for all of a report's questions, from the same sheet and corrections as the report.

```stet fragment
report = byname.resolve(catalog, layout, header, rows, answers, corrections)
var corrector = byname.corrector_for(catalog, layout, header, rows, corrections)

// Each of these returns a Correction, to add to `corrections` before you resolve again.
corrector.correct(unknown, "John Roy")  // Every cell of that collection that holds the name.
corrector.correct(unknown, "", rows: [0, 2])  // A blank, in some of the question's rows.
corrector.correct(conflict, "Accounts", heading: "Team")  // One of the blamed cells.
```

The text has to be blank, or a name or alias in the column's collection. Any other text, cell or row
fails with a `CorrectionError`. A correction gives a name, and never chooses among namesakes.

`resolve` then reads the sheet as if you had retyped those cells, for narrowing, questions,
`context` cells and saved answers. `report.corrected` lists each cell that was read as other than
typed, with its `row`, `heading`, `typed` text and new `text`, by row and then in the layout's
order.

Save the corrections with `json.encode`, in the order that they were made, and they'll mend the same
mistakes in later sheets. Of the corrections for one cell, the last counts. So correcting a
corrected cell replaces its correction, and they never chain.

## Suggestions
A corrector can also suggest corrections. `corrector.suggestions(question)` returns up to five. Each
has a `text` as the catalog spells it, the cell's `heading` if it's for a conflict, and the
question's `rows` that it fits. `corrector.accept(question, suggestion)` returns the correction for
just those rows.
- **An unknown name** is offered its collection's names and aliases that are within two edits, or
  one if it has fewer than five characters, in the form in which names are compared. An edit adds,
  drops or changes a character, or swaps two neighbors, and edits don't overlap. A name fits a row
  if, with it typed in, the linked cells can all be right, taking other unknown names as blank.
- **A conflict** is offered a record's own name for a blamed cell, in the rows where that's the only
  record of the whole collection that would let the linked cells all be right.

Answers play no part, and namesakes make one suggestion. Those that fit the most rows come first,
then those with the fewest edits or the earliest column, and then by the compared form's code
points.

## Exactly when answers and corrections are used
A `context` column may hold names too. If it isn't linked to the name that's asked about, and
several records share the name in it, its text doesn't say which one a person went by. So that
shared name *brings in* the texts of its own linked cells and their `context` cells, where a shared
name does the same in turn. A `context` name that isn't shared brings in no others.

**An answer is *about* a name** in a row when all of these hold, whichever records fitted at the
time:
- The headings, the name, the blank cells and the `context` cells match. Headings match as names do,
  in any order, and that goes for answers that earlier versions saved.
- The cells that shared `context` names bring in match too. Where columns are each other's
  `context`, those can be the name's own linked cells. If they were brought in then, it's enough
  that they have the same texts now.
- Each linked cell that was settled then has just that record fitting now, and each that was open
  then has the same name now.
- No answer has yet been used in this row for that name, or for one of those open cells.

The layout's order decides how cells are shown, and which of two linked names with equally many
choices is asked about or answered first. So after you reorder it, you may be asked about the other
name, and that answer is then used first.

**A correction is used** for its cell in a row of any sheet when both of these hold:
- The row was typed like one that the correction covered. The text has to match, as names do and
  under the same headings, in the cell, its linked cells and their `context` cells. It also has to
  match in every cell that a `context` name could bring in, whether or not that name is shared.
  What's compared is what was typed, before any correction. A blank word counts as its text here, so
  adding words doesn't change which rows were typed alike.
- The cell and its linked cells, as they were typed, have an unknown name or a conflict.

## Keys that you may not expect
In each of these cases, a row can get a key that you wouldn't have chosen, and nobody is asked.

**A blank cuts a chain of links,** whether it's an empty cell or a blank word. "Ann, n/a, Sales"
passes though Ann is in Finance, unless a `then` link crosses the blank.

**An answer can stop being about its name.** Then, if the record that you chose no longer fits and
just one other does, the name gets that one, even if you turned it down. The row may also get an
answer that you gave for its new context. This happens when:
- A linked name that was settled comes to mean another record, as when the only Sam who's left moves
  to another team called "Accounts".
- A name in a `context` column gains its first namesake or loses its last, and so a cell that isn't
  blank starts or stops counting.
- You correct a `context` cell. The row then has the corrected text as its context, so it gets your
  answer for that context, even if you've just given this row another.
- You add or drop a linked or `context` column, and the row's cell there isn't blank.
- You add a blank word that an answer went by, in a linked cell or one that was brought in. That
  cell is now blank, so the row gets your answer for rows where it's empty, if you have given one.
  It's the same if the last record to go by a blank word loses that name. If a record gains it, your
  answer for the blank cell is no longer about the row.
- An earlier version saved the answer, and it went by a cell that no longer counts, such as the
  State behind an unshared `context` City.

**An answer can still be used after things have changed.**
- Say that you answer for Person, the catalog changes, you answer for the linked Team, and the
  catalog changes back. The older Person answer is used again, and may give Team another record than
  you chose.
- An answer goes by a `context` cell's text, so it's still used if that comes to name a new record.

**A correction stops being used once its linked cells can be right as they were typed.**
- A new record can do that. Once a Jon Roy joins Payroll, "Jon Roy, Payroll" is his, though you had
  corrected it. But a row that has a typo in a linked cell keeps your correction.
- A new blank word can do it too. If "n/a" was all that was wrong with its linked cells, it's now a
  blank, even if you had corrected it to a name. Your corrections of those linked cells are no
  longer used either.

**A correction can reach further than you meant.**
- A correction for one picked row also changes rows that differ only in cells that don't count, such
  as an e-mail that isn't `context`.
- A correction goes by headings, so it's used in a layout that gives them other collections.

## What's proved, and what's tested
### What's proved
These rules are proved of every report that `resolve` returns, for any catalog, layout, sheet,
answers and corrections. The claims are on `resolve`, and core/rules.stet defines their terms. The
rules for keys, answers and questions are about the sheet that you'd get by retyping the cells in
`report.corrected`.

For keys and blanks:
- Where both ends of a link have keys, its relation holds, through any number of `then` steps.
- A key's record goes by the cell's name and fits the linked cells, even where links form a ring.
  Any other record that fits was ruled out by one of your answers.
- A name that exactly one record fits gets its key, unless an answer about it or a linked name chose
  a record other than the only one that now fits there.
- A cell is `:blank` exactly when its text is blank, or the whole of it matches a blank word that
  isn't a name or alias in its column's collection.

For answers:
- An answer only rules a record out for the same name in the same column, with the same context.
  Each linked cell has to be blank in both rows, or mean the same record, or have the same name and
  mean one of the records that fitted it then. Each `context` cell's text has to match. Headings
  are compared as names are.
- A blank word that names no record counts as a blank in a linked cell, and as its text in a
  `context` cell.

For questions:
- A row that has an open cell is listed in a question.
- A question about an ambiguous name only lists rows that have that name and context.
- Its choices all fit, and it leaves out no record that fits unless an answer ruled it out.
  `found.answer` accepts just those choices.
- It has at least two choices, or one where an answer about the name chose another record.
- You haven't answered it already, unless you've since answered a different question about that
  name.
- An unknown name or a conflict is only reported for a row whose names can't all be right.

For corrections:
- A cell in `report.corrected` shows what was typed there, and the text of one of your corrections.
- That correction is for the same heading, and covers a row that was typed like this one in the
  linked cells and their `context` cells. Here a blank word counts as its text.
- No cell is changed in a row whose names can all be right as typed.

It's also proved that `report.keys` gives a row's keys exactly when no cell is open, that
`add_record` and `add_alias` add that one name and lose no other, and that a `relate` which succeeds
does the same for a pair.

### What's only tested
The proofs stop short of these things, so only tests check them.
- **Spelling.** Tests check which spellings match, and which are blank. The claims use the code's
  own `fold` for that. They assume that it returns, along with the few functions that list a row's
  context.
- **What's accepted.** A valid layout, sheet or pair for `relate` is accepted, and others are
  refused with the right error.
- **Unlinked columns.** They don't hold one another back, or keep a correction in use for cells that
  can be right as typed. Each of a row's unlinked problems gets its own question.
- **Your last answer wins.** It settles its rows on the key that you chose, and the name never gets
  another record without a question. The claims on `resolve` would let an older answer be used, and
  they allow the question "Is P2 meant now?" without requiring it.
- **When you're asked.** Rows with the same context share one question, and a question comes back
  when its choices change. Nothing is asked again while the catalog and layout are unchanged, and
  answering every question ends with no ambiguous ones.
- **The cells that are brought in.** They have to match too, for answers and for corrections. For
  answers, only a shared name brings them in, and a blank word there is a blank unless it names a
  record.
- **Other layouts.** An answer is still used, and its question isn't asked again, once the headings
  are reordered or respelled. It isn't used under a layout that lacks a cell which it went by.
- **What a question shows.** Tests check its cells, names and `earlier_key`, whether it's an unknown
  name or a conflict, and which cells a conflict blames. They also check which name is asked about
  first, and the order of the questions.
- **Corrections take effect.** Each is used wherever it should be, the last one counts, and the keys
  and questions are exactly those of the retyped sheet. `report.corrected` is in the right order.
- **All that a corrector does.** Tests check which cells and rows a correction covers, what's
  refused, and what's suggested.
- **Saving.** Answers and corrections read back from JSON as they were saved.
- **Changing a catalog.** A refused change leaves it as it was, and one kind of change leaves the
  other kinds alone.
- **Time and memory.** Tests run the large sheets that "Time and memory" describes below, but not
  the cases that take minutes.

Besides examples, the tests compare whole reports with a model that tries every reading, as their
questions are answered. Its random small worlds have `context` columns, links of up to three
relations, shared collections, shuffled headers and various spellings. Their answers are saved, and
used again with other sheets, a catalog that changes and changes back, and a layout that gains blank
words or is reordered and respelled. Corrections and suggestions have models of their own, in the
same worlds.

### What's checked at run time
A saved answer is refused as it's read if its key wasn't one of its choices, and so is a correction
whose rows don't have a text for each heading. `report.keys` panics for a row that isn't there. Some
indexes and internal assumptions are checked too. It isn't proved that `resolve` ends, or that it
never panics.

## Time and memory
test/large.stet resolves 500,000 different addresses against 520,000 records, which takes about 3
seconds and 500 MB. It takes as long if every row is in conflict.

Rows that repeat are read once. A link with `then` is worked out for the whole catalog on each call,
so pass many rows at a time. If it would have far more pairs than its relations, as from a person
through their department to each colleague, it's followed for each row instead.

Rows only count as repeats if they're spelled alike, so one with "n/a" and one with "none" are each
read. A cell takes one lookup among the blank words, however many there are.

A name's saved answers take one lookup for each pattern of open and settled cells among them,
however many answers there are.

test/misspelled.stet has 500,000 rows, 3,000 misspelled names and 200,000 people. The suggestions
for all its questions take under a second. A corrector indexes a collection when it's first asked
for a suggestion there, so keep it for the other questions. Corrections cost `resolve` one more pass
over the rows, which adds 0.1 to 0.3 seconds to the 0.1 to 0.4 that the retyped sheets take.

Rows share the work of a suggestion if they differ only in cells that make no difference to it, such
as unknown towns, or approvers from the same team. 25,000 such rows take under a second.

### What can take minutes or gigabytes
- Correcting a large question one row at a time is slow. 100,000 calls took 130 seconds.
- A `then` link is slow if it fans out and in again, as from a person through their colleagues to an
  office. 20,000 rows took 130 seconds. A direct relation from department to office avoids that.
- Suggestions are slow in a large alphabet. For 3,000 typos among 200,000 Chinese names, they took
  45 seconds.
- Many questions about a common name take a lot of memory, since each has all its choices. 1,000
  rows of a name with 20,000 namesakes, each with its own `context`, used 5.5 GB.
- Suggestions are worked out row by row where the cell that differs is in a ring of ambiguous names,
  or where each row has its own combination of large groups, such as team and office.
- Ambiguous names that are linked in a ring need a search, which no other names do. It's exact, so
  its time can grow exponentially with the number of those, counting all of a row's linked rings and
  the names between them.
