# Reviews

## 2027-01-07, at 4aecabf

**No bug was found.**

### What was tried

All of this ran in a separate program that added the package with `stet add`, or in a scratch copy.

- README.md's two examples, the demo, the benchmark, and steps from each of the pack's six cases.
- Some 600,000 random calls against a new model that lists each item's column. They mixed every
  edit with reads, cuts, joins and saving and loading rows. They had empty rows and groups, repeated,
  unknown and non-ASCII names, the largest and smallest Ints, and 25,000 steps at exactly 2^56
  columns. The answers and rows all matched, and the same calls were refused.
- Words, empty texts, optionals, floats, alignments and a type with its own `==` as items. Also an
  empty name, a join of an alignment with itself, and a copy that's kept across an edit.
- Times on eight shapes, from 2 rows of a million runs to 200,000 rows of 10, changing the length of
  the gaps and of the blocks. The slowest call was a pack of 200,000 rows, in 2.7 s. A thousand
  joins, one after another, took 3.4 s.
- Six slips that were put into the copy's code, none of which `stet prove` let through. Two were in
  `add_padded` and `open_group_gap`, which it lists as "Not proved, since this program doesn't build
  their code". So their claims are checked, despite that note.

### For the owner to decide

Neither is counted as a bug, but each could surprise a user.

1. **One full row makes a group's pack do nothing.** With a `A-C--G-T` and b `ACGTACGT`, packing
   columns 1..7 of [a, b] left succeeds and changes nothing. So does packing `A-C-G-` with `-T-T-T`.
   That keeps the group lined up, but a user who packs all of a ragged alignment's rows will often
   see no change. This is the open question in NOTES.md.
2. **A join keeps only the first alignment's copy of the common row.** That shows when items are
   equal without being the same. With words whose `==` ignores case, joining `moon` to `Moon` gives
   `moon`, and the other order gives `Moon`. The floats 0.0 and -0.0 go the same way.

These gaps are already recorded as rules, and behave as they're described:

- `padded` on all of 2^56 columns ends the caller's program, out of memory.
- Removing half of 100,000 short rows took 22 s. Copying the other half out took 15 ms.
- A NaN in the common row refuses a join, and its alignment doesn't equal itself.
- An alignment with columns and no rows loses its width if it's saved as its rows.
