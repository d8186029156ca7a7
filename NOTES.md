# Notes

## Open questions about the spec
- **What is a name's "relevant context"?** We take every cell that's linked to it, directly or
  through other columns. Leaving out the distant ones would give fewer questions, but a person may
  have relied on them to answer, and a wrong key costs more than another question.
- **May a name resolve when a cell that's linked to it is unknown, or contradicts another?** We say
  no, since nothing can be said to fit such a row. Columns that aren't linked to it still resolve.
- **If a `context` column holds a name that records share, how much of the row counts?** We take the
  text of every cell that decides which record it means. So with `context: ["Team"]` on a column
  that isn't linked to Team, "Accounts" brings in Dept, and Person too if that's linked to Team.
  Going by the team's key would give fewer questions, but they'd have to wait until it's settled.
- **What if the record that a saved answer chose has gone, and one namesake is left?** We resolve
  the name to the one that's left, since exactly one fits, though the person once said that it
  wasn't that one. The alternative is to ask again, with a single choice.
- **Does a relation hold across a blank cell?** We say no, unless a `Link` with `then` declares it.
  So with just Person to Team and Team to Dept, a row with no team may put a person in any
  department. The alternative is to require that some team could fill the blank.

## Rules that must always hold
1. A name becomes a key only when exactly one of its records fits the rest of its row, or when a
   person's answer leaves exactly one. Nothing is guessed.
2. The keys that I get for a row never break a relation that I declared between its columns.
3. My answer about one name is used only in rows with the same relevant context.
4. I'm never asked about a name that its row already settles. A question offers every record that
   could be meant, and none that the row rules out.
5. No name is dropped silently: it gets a key, or its row is listed in a question.
6. Rows that have the same ambiguous name in the same context share one question.

## Other rules
- A key that's typed in a cell isn't a name, unless it was added as an alias. An alias counts the
  same as a record's own name, and applies in every context.
- A blank cell stays blank, even if only one record could go there.
- Zero-width spaces, soft hyphens and byte order marks in a name are ignored.
- Headings match as names do. Keys, and the names of collections and relations, match exactly.
- A sheet is refused if it lacks or repeats a heading that the layout uses, or if any row is wider
  or narrower than the header.
- Of several linked ambiguous names, the one with the most choices is asked about first, and in a
  tie, the one that's earliest in the layout.
- Among linked cells, unknown names are reported before a conflict, and one conflict at a time.
- If a question is answered twice, the last answer counts. An answer that no row needs is ignored.
- A saved answer belongs to the headings of its name and its context, and to their order in the
  layout. If those change, the question is asked again. Blank cells don't count, and nor do the
  links' relations, so it can apply under another layout.
