# Reviews

## 2027-01-08, at 27f9186
Tried through a built caller that isn't committed:
- 12,600 random small worlds against a brute-force model written from README.md. They had rings,
  `then` links, shared collections, `context` columns, blank words, and answers and corrections
  saved as JSON across catalog changes. No key, listed cell or suggestion differed, nothing was
  asked twice of the same catalog, and the questions always ended.
- Odd text: ß, Greek, Korean, decomposed accents, ligatures, NUL and a 1 MB cell. All were fine.
- Saved answers and corrections under a changed layout, and the gaps that README.md and NOTES.md
  name.
- Large sheets, changing one argument at a time.

In the small cases below, Person is linked to Team, and Team to Dept. T1 is "Accounts" in D1
"Finance", T2 is "Accounts" in D2 "Sales", and T3 is "Payroll" in D1. P3 and P4 are both "Sam" in
T3, and P5 is "Ann" in T1.

### Bugs, worst first
1. **After the layout's columns are reordered, a name silently gets the record that was turned
   down.** Answer P4 for "Sam, Payroll, Finance", with the layout's columns as Person, Team, Dept.
   Then drop P4 from the catalog, list the same columns as Team, Person, Dept, and resolve the same
   sheet with that answer.
   - Right: a question. NOTES.md says that if the order changes, "the question is asked again". The
     answer also meets each of README.md's conditions for being about the name, so rule 7 applies,
     and this wasn't one of its three cases where a key changes unasked. With the old order, it asks
     `Person "Sam" was P4 before, … Is P3 meant now?`
   - Got: T3, P3, D1, and no questions. Person is also P3 unasked if the order is kept and the layout
     just spells "Dept" as "DEPT", though NOTES.md says that headings match as names do.
2. **Suggestions for conflicts take minutes if another linked cell varies from row to row.** Take
   200,000 people with different names, person p being in team p % 2. Person and Approver are each
   linked to Team. For i below 10,000, row i is person 0, team 1, person 2i + 1.
   - Right: no suggestions for the one conflict, in a second or so. `resolve` takes 32 ms, and
     README.md's Size gives under a second for a sheet 50 times as long with as many people.
   - Got: no suggestions, after **113 s** in one call of `suggestions`.
   - With ten teams and 25,000 conflicts, the suggestions take 0.06 s if each team has one approver,
     and 45 s if each row has its own. With no Team column, and a `then` link from Person through
     the team to Approver, they take 144 s, or 15 s for 3,000 conflicts.
3. **Correcting a large question row by row takes minutes.** 100,000 rows have the Person "unknown",
   each with its own Email as `context`. The caller looks each person up by e-mail, and calls
   `corrector.correct(question, name, rows: [row])` once for each row, with one corrector.
   - Right: a second or so, since each call covers one row. `resolve` takes 84 ms.
   - Got: **132 s**. 10,000 rows take 1 s, and 50,000 take 26 s.

Times were taken with up to three runs at once on four cores.

### For the owner to decide
Each of these was seen. The rules allow them, but they could hurt a user.
1. **A name gets the record that was turned down if a linked name comes to mean a namesake.** Put P3
   and P4 in T1, and answer P4 for "Sam, Accounts, (empty)". P4 leaves, and P3 moves to T2. The row
   is then P3, T2 with no question. README.md didn't warn of this case, and now does.
2. **Adding a blank word can drop a correction of another cell.** In "Ann, n/a, Sales", correct Team
   to "Accounts" and then Dept to "Finance", which gives P5, T1, D1. Make "n/a" a blank word, and
   the row is P5, blank, **D2**, with no question and nothing listed. README.md only warned that the
   "n/a" cell loses its correction, and now warns of the others too.
3. **A blank word cuts a chain of links.** With no corrections either, "Ann, n/a, Sales" is P5, blank,
   D2, though Ann is in Finance. Before the word was added, the row was held up. Only a `then` link
   catches it.
4. **Adding a blank word can swap one answer for another.** Give Person the context Team in place of
   its link. Answer P3 for "Sam, Accounts, n/a", and P4 for "Sam, Accounts, (empty)". With the word
   "n/a", both are P4, unasked.
5. **A person who's really called "None" is a blank** if that's a word, and nothing says so.
6. **A new record ends a correction unasked.** "Jon Roy, Payroll, Finance" is corrected to "John
   Roy". Once a Jon Roy joins Payroll, the same row goes to him.
7. **Suggestions are slower in a large alphabet.** For about 3,000 typos among 200,000 random names
   of 6 to 10 characters, they take 45 s with 3,000 Chinese characters, and 5 s with a to z.
