# Reviews
Since these were written, the first review's bugs 1 and 2 and its case 5 for the owner have been
mended, and so have the second's bugs 1, 3 and 4. README.md gives the other findings as limits.

## 2027-01-08, at 27f9186
Tried through a built caller that isn't committed:
- 12,600 random small worlds against a brute-force model written from README.md. They had rings,
  `then` links, shared collections, `context` columns, blank words, and answers and corrections
  saved as JSON across catalog changes. No key, listed cell or suggestion differed, nothing was
  asked twice of the same catalog, and the questions always ended.
- Odd text: ß, Greek, Korean, decomposed accents, ligatures, NUL and a 1 MB cell. All were fine.
- Saved answers and corrections under a changed layout, and the gaps that README.md and NOTES.md
  name.
- Large sheets, changing one argument at a time.

In the small cases below, Person is linked to Team, and Team to Dept. T1 is "Accounts" in D1
"Finance", T2 is "Accounts" in D2 "Sales", and T3 is "Payroll" in D1. P3 and P4 are both "Sam" in
T3, and P5 is "Ann" in T1.

### Bugs, worst first
1. **After the layout's columns are reordered, a name silently gets the record that was turned
   down.** Answer P4 for "Sam, Payroll, Finance", with the layout's columns as Person, Team, Dept.
   Then drop P4 from the catalog, list the same columns as Team, Person, Dept, and resolve the same
   sheet with that answer.
   - Right: a question. NOTES.md says that if the order changes, "the question is asked again". The
     answer also meets each of README.md's conditions for being about the name, so rule 7 applies,
     and this wasn't one of its three cases where a key changes unasked. With the old order, it asks
     `Person "Sam" was P4 before, … Is P3 meant now?`
   - Got: T3, P3, D1, and no questions. Person is also P3 unasked if the order is kept and the layout
     just spells "Dept" as "DEPT", though NOTES.md says that headings match as names do.
2. **Suggestions for conflicts take minutes if another linked cell varies from row to row.** Take
   200,000 people with different names, person p being in team p % 2. Person and Approver are each
   linked to Team. For i below 10,000, row i is person 0, team 1, person 2i + 1.
   - Right: no suggestions for the one conflict, in a second or so. `resolve` takes 32 ms, and
     README.md's Size gives under a second for a sheet 50 times as long with as many people.
   - Got: no suggestions, after **113 s** in one call of `suggestions`.
   - With ten teams and 25,000 conflicts, the suggestions take 0.06 s if each team has one approver,
     and 45 s if each row has its own. With no Team column, and a `then` link from Person through
     the team to Approver, they take 144 s, or 15 s for 3,000 conflicts.
3. **Correcting a large question row by row takes minutes.** 100,000 rows have the Person "unknown",
   each with its own Email as `context`. The caller looks each person up by e-mail, and calls
   `corrector.correct(question, name, rows: [row])` once for each row, with one corrector.
   - Right: a second or so, since each call covers one row. `resolve` takes 84 ms.
   - Got: **132 s**. 10,000 rows take 1 s, and 50,000 take 26 s.

Times were taken with up to three runs at once on four cores.

### For the owner to decide
Each of these was seen. The rules allow them, but they could hurt a user.
1. **A name gets the record that was turned down if a linked name comes to mean a namesake.** Put P3
   and P4 in T1, and answer P4 for "Sam, Accounts, (empty)". P4 leaves, and P3 moves to T2. The row
   is then P3, T2 with no question. README.md didn't warn of this case, and now does.
2. **Adding a blank word can drop a correction of another cell.** In "Ann, n/a, Sales", correct Team
   to "Accounts" and then Dept to "Finance", which gives P5, T1, D1. Make "n/a" a blank word, and
   the row is P5, blank, **D2**, with no question and nothing listed. README.md only warned that the
   "n/a" cell loses its correction, and now warns of the others too.
3. **A blank word cuts a chain of links.** With no corrections either, "Ann, n/a, Sales" is P5, blank,
   D2, though Ann is in Finance. Before the word was added, the row was held up. Only a `then` link
   catches it.
4. **Adding a blank word can swap one answer for another.** Give Person the context Team in place of
   its link. Answer P3 for "Sam, Accounts, n/a", and P4 for "Sam, Accounts, (empty)". With the word
   "n/a", both are P4, unasked.
5. **A person who's really called "None" is a blank** if that's a word, and nothing says so.
6. **A new record ends a correction unasked.** "Jon Roy, Payroll, Finance" is corrected to "John
   Roy". Once a Jon Roy joins Payroll, the same row goes to him.
7. **Suggestions are slower in a large alphabet.** For about 3,000 typos among 200,000 random names
   of 6 to 10 characters, they take 45 s with 3,000 Chinese characters, and 5 s with a to z.

## 2027-01-08, a second review, at bcf32f6
The code hasn't changed since the review above, so this one looked elsewhere. It used a separate
project that installed the package by `stet add`, and isn't committed.
- Several `context` columns of names, columns that are each other's context, answers and corrections
  given in the same round, and the same links in different orders.
- Large sheets of conflicts, `then` links of three relations, rows with two unknown names, and up to
  30 linked columns.
- These were all fine: README.md's example, a sheet with no rows, a layout with no columns, repeated
  links, questions from another sheet or layout, JSON that's cut short or invalid, and saving 10,000
  answers or a correction of 500,000 rows.
- Name matching agreed with Python's case folding on 157,055 texts, which held each character that
  Python knows, apart from private ones, in each case and decomposed. The only difference is that
  Python takes U+001C to U+001F as spaces.

The small cases use the catalog above. The *street catalog* is that of test/large.stet: 20,000
towns, town t being in "State {t % 50}", each with its own "Street 0" to "Street 24".

### Bugs, worst first
1. **With two `context` columns of names, an unrelated cell splits a question, and lets a name get
   the record that was turned down.** Add the only city, "Chicago", in the state "Illinois", which
   has the alias "IL". Link Team to Dept, and City to State. Person has no link, and has the context
   Team and City. The three rows are "Sam, Accounts, Finance, Chicago", with the State "Illinois",
   "IL" and empty. Answer P4 for row 0, and later drop P4 from the catalog.
   - Right: one question for all three rows, by rule 6, and once P4 has gone, `Is P3 meant now?` for
     all three, by rule 7. README.md and NOTES.md only bring in the cells that decide the shared
     name. State doesn't decide "Accounts", and "Chicago" isn't shared. With "Payroll" in place of
     "Accounts", the program does just this.
   - Got: three questions, and the answer settles row 0 alone. Once P4 has gone, rows 1 and 2 are
     **P3, with no question**.
   - The model in tests/model.tests counts State here too, so the tests can't show it.
2. **`resolve` takes minutes for 20,000 correct rows, with a `then` link through colleagues.** Take
   200,000 people, person p being in department p % 10 and office p % 20. No name is shared. To say
   that a person's department has staff at the office, link Person to Office by "works in", then
   "has member", then "sits at". For i below 20,000, row i is person i, office i % 20.
   - Right: every key, in a second or so. A link through a relation from department to office allows
     just the same pairs, and takes 0.12 s. README.md says that a link is followed for each row if
     it would have far more pairs than its relations, but this has 400,000 to their 600,000.
   - Got: no questions, after **130 s**. 2,000 rows take 13 s.
3. **With the links in test/large.stet's order, a sheet of conflicts takes 28 times as long, and has
   25 times the questions.** Use the street catalog, with town t called "Town {t}". For i below
   500,000, row i is "Street {i / 20,000}, Town {i % 20,000}, State {(i + 1) % 50}", as if the State
   column had slipped by a row. The links are Street to State by `then`, Street to Town, and Town to
   State.
   - Right: a few seconds, and a question for each of the 20,000 towns, since Town and State can't
     both be right whatever the Street is. That's what the same links give, in 3.6 s, if the `then`
     link is listed last. No page says that their order matters.
   - Got: **500,000 questions, after 102 s**.
4. **Suggestions for an unknown name take minutes if a linked cell is unknown too.** The review
   above only found this for conflicts. Use the street catalog, and link Street to Town, and Town to
   State. For i below 10,000, row i is "Stret 1, {10,000 + i}, State {i % 50}", as if the Town
   column held zip codes. Ask one corrector for every question's suggestions.
   - Right: five suggestions, in a second or so. With 10,000 known towns in those rows, they take
     0.2 s.
   - Got: five suggestions, after **181 s**. 2,000 rows take 35 s.

Times were taken with up to three runs at once on four cores.

### For the owner to decide
Each of these was seen. The rules allow them, but they could hurt a user. README.md's list of the
cases where a key changes without a question lacks the first two.
1. **Correcting a `context` cell can replace the answer that you've just given.** Give Person the
   context Team in place of its link. The rows "Sam, Payrol, Finance" and "Sam, Payroll, Finance"
   have three questions. Answer P3 for row 0 and P4 for row 1, in either order, and correct "Payrol"
   to "Payroll". Row 0 is then **P4**, with no question, though the catalog and layout are the same.
2. **Adding a column to the layout ends an answer's protection.** Answer P4 for "Sam, Payroll", and
   drop P4. Add a linked Dept, or the context Email, and the row is P3 unasked. A cure for the first
   review's bug 1 should settle this too. That bug also shows if just a `context` list is reordered.
3. **A correction for one picked row can change another person's row.** Two rows say "Jon Roy", with
   different e-mails in a column that isn't `context`. Correct just row 0 to "John Roy", and row 1
   gets him too. It's listed, but nothing refuses the pick, and no correction can tell them apart.
4. **A correction crosses collections.** Correct "Auston" to the person "Austin", under the heading
   Name. In a layout where Name is a city, "Auston" is then the city Austin, listed but unasked.
5. **Another cell's typo keeps a correction in use for a name that's now right.** Correct "Jon Roy"
   to "John Roy" in "Jon Roy, Payroll, Finance" and "Jon Roy, Payroll, Finanse", and correct the
   Dept too. Once a Jon Roy joins Payroll, the first row goes to him, and the second still to John.
6. **An answer outlives the record that its `context` cell meant.** With the context Team, answer P4
   for "Sam, Payroll". Replace T3 with a new "Payroll" in Sales, and the answer is still used.
7. **A `context` column can make a small sheet use gigabytes,** since each question has all its
   choices. In the street catalog, 1,000 rows of just "Street 0", each with its own e-mail as
   `context`, take 9 s and **5.5 GB**. 300 rows take 1.8 GB. With no `context`, they take 0.14 s.
