# Notes

## Open questions about the spec
- **What is a name's "relevant context"?** We take every cell that's linked to it, directly or
  through other columns. Leaving out the distant ones would give fewer questions, but a person may
  have relied on them to answer, and a wrong key costs more than another question.
- **May a name resolve when a cell that's linked to it is unknown, or contradicts another?** We say
  no, since nothing can be said to fit such a row. Columns that aren't linked to it still resolve.

## Rules that must always hold
1. A name becomes a key only when exactly one of its records fits the rest of its row, or when a
   person's answer leaves exactly one. Nothing is guessed.
2. The keys that I get for a row never break a relation that I declared between its columns.
3. My answer about one name is used only in rows with the same relevant context.
4. I'm never asked about a name that its row already settles. A question offers every record that
   could be meant, and none that the row rules out.
5. No name is dropped silently: it gets a key, or its row is listed in a question.
6. Rows that have the same ambiguous name in the same context share one question.
