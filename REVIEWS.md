# Reviews

## 2027-01-07, at 4aecabf

**No bug was found.**

### What was tried

All of this ran in a separate program that added the package with `stet add`, or in a scratch copy.

- README.md's two examples, the demo, the benchmark, and steps from each of the pack's six cases.
- Some 600,000 random calls against a new model that lists each item's column. They mixed every
  edit with reads, cuts, joins and saving and loading rows. They had empty rows and groups, repeated,
  unknown and non-ASCII names, the largest and smallest Ints, and 25,000 steps at exactly 2^56
  columns. The answers and rows all matched, and the same calls were refused.
- Words, empty texts, optionals, floats, alignments and a type with its own `==` as items. Also an
  empty name, a join of an alignment with itself, and a copy that's kept across an edit.
- Times on eight shapes, from 2 rows of a million runs to 200,000 rows of 10, changing the length of
  the gaps and of the blocks. The slowest call was a pack of 200,000 rows, in 2.7 s. A thousand
  joins, one after another, took 3.4 s.
- Six slips that were put into the copy's code, none of which `stet prove` let through. Two were in
  `add_padded` and `open_group_gap`, which it lists as "Not proved, since this program doesn't build
  their code". So their claims are checked, despite that note.

### For the owner to decide

Neither is counted as a bug, but each could surprise a user.

1. **One full row makes a group's pack do nothing.** With a `A-C--G-T` and b `ACGTACGT`, packing
   columns 1..7 of [a, b] left succeeds and changes nothing. So does packing `A-C-G-` with `-T-T-T`.
   That keeps the group lined up, but a user who packs all of a ragged alignment's rows will often
   see no change. This is the open question in NOTES.md.
2. **A join keeps only the first alignment's copy of the common row.** That shows when items are
   equal without being the same. With words whose `==` ignores case, joining `moon` to `Moon` gives
   `moon`, and the other order gives `Moon`. The floats 0.0 and -0.0 go the same way.

These gaps are already recorded as rules, and behave as they're described:

- `padded` on all of 2^56 columns ends the caller's program, out of memory.
- Removing half of 100,000 short rows took 22 s. Copying the other half out took 15 ms.
- A NaN in the common row refuses a join, and its alignment doesn't equal itself.
- An alignment with columns and no rows loses its width if it's saved as its rows.

## 2027-01-07, a second review, at 5436691

**One bug was found: a program that closes or slides a group can't be released.** No call gave a
wrong answer or panicked.

### The bug

**Input.** With stet 20270105-b000e3838, make a program by `stet new DIR tool`, and delete its
src/rules.stet, src/main.tests and test/. Add this package by `stet add`, as README.md says. Put
README.md's second example, which calls `slide_group`, in src/main.stet. Run `stet release`.

**The right answer.** It builds a release that prints `2 AC-G`. SPEC.md asks for "a package that
other programs import", this is the package's own example, and `stet release` is how a program
ships. README.md also lists as proved that "No index or sum in those calls goes out of range".

**What it did.** It exits with 1 and "FAILED: 5 errors. Nothing was built." They're at lines 159,
200 and 203 of groups.stet, such as:

```
deps/local.alignment/groups.stet:200:14: error: unproved: This index may be out of range, and
`must only panic explicitly` covers it. This is in package `local/alignment`. Its author needs to
fix it.
```

- `close_group_gap` is refused too, at lines 200 and 203. That program only adds the row a `A-C`,
  calls `rows.close_group_gap(["a"], 1)` and prints the width.
- It happens with bytes, Ints and Texts as the items, and the caller needs no `must` line or claim.
- The caller gets no warning until then. `stet check`, `run`, `build`, `prove --thorough` and
  `prove deps` all pass on the example, and it prints the right answer.
- It doesn't show in this folder, where `stet release` passes. So does a release of bench/main.stet,
  which makes both calls.
- Importing programs did release with README.md's first example, with the demo, and with each of the
  other edits alone.

### What else was tried

All of this ran in importing programs or a scratch copy, and gave the right answers.

- 20,000 packs and drops, with `blank_columns` before each, against a list of each item's column.
  Rows had up to 131,000 runs, in eight spacings such as 2^32 apart or crowded at column 2^56.
- Every join of two alignments of 2 rows and up to 5 columns, against a grid. That's 453,333 joins,
  whose exact columns aren't proved. Also the position that a refused join names, in long rows.
- 200,000 adds and removals of rows that reuse their names, checking the rows' order.
- The package's tests as JavaScript, as Wasm and optimized. Those joins, and a shorter run of the
  packs and drops, ran as JavaScript too.
- Items that can't be copied, rows of 5 billion empty records, -0.0 as the blank, and copies that
  are edited through `cores.map`. Arguments that are borrowed from the alignment being edited either
  work or don't compile.
- Memory, which stayed level over 300,000 rounds of edits. On 20 rows of 5 million bases, a group
  that gives one name a million times took 0.4 s for five calls.

### For the owner to decide

None is counted as a bug.

1. **Saving a row as its cells can silently lose an item.** After `add_row` of the words `moon`, `-`
   and `sea`, reading them by `padded` and adding them by `add_padded`, with `-` as the blank, gives
   just `moon` and `sea`. Saving by `items` and `gaps` is safe.
2. **README.md's "keep a copy to undo" copies every item.** On 20 rows of 5 million bases, 30 undo
   steps of one gap each took the program from 135 MB to 3.9 GB.
3. **`stet publish` passes with eight `not-assumed` warnings,** in proved.stet and
   proofs/lemmas.stet. It says that programs that trust the package will have to prove its claims
   again. It also notes that there's no LICENSE.
