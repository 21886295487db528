# Notes

## Open questions about the spec
- **Does rule 13 count shrinkages below the "To pass" figure?** Here it doesn't, since the ticket
  says to count from that figure. Rounding toward 0 weakens correlations too, so at few places a
  smaller shrinkage can happen to pass. A repair never states less than the "To pass" line does.
- **Can a blank line get a table refused if its separator is the space?** Here it can't, since
  between spaces there are no blank cells to count, and a stray line of spaces is common. So an
  export with no names that's separated by spaces can still lose a constant last variable.

## Rules that must always hold
1. My numbers are read exactly as I wrote them, or I'm told why they can't be.
2. An impossible table is never accepted, however narrowly it fails.
3. A possible table is never rejected, even if one variable is a combination of the others.
4. Every rejection comes with whole-number weights whose variance is exactly the negative number
   that's printed.
5. Every least shrinkage that I'm told is enough, and one step less isn't.
6. A suggested repair passes if I feed it back just as it was printed.
7. A repair never strengthens a correlation or reverses its sign.
8. A repair never changes the value of a correlation that I keep.
9. I'm told that no repair can pass only with weights that show it from kept correlations alone.
10. No suspect is missed or wrongly listed.
11. With `--repair-only`, standard output is one whole table or nothing, unless I'm told that output
    was lost.
12. `--repair-only` never changes the verdict or its exit code.
13. When something is kept, no smaller shrinkage than my repair's would pass at its places, counting
    in steps of 0.01% from the "To pass" figure, or from 0 for a possible table.
14. When something is kept and I give no `--places`, rounding costs me less than 1 percentage point
    of shrinkage.

## Other rules
- The correlations that aren't kept all move toward 0 by the same percentage. The nearest possible
  table isn't looked for.
- A correlation beyond 1 or -1 makes a table impossible, and gets weights like any other.
- `--keep` keeps the correlations within each of its groups, and none between them. `--doubt` keeps
  those that involve none of its variables, so one between two doubted variables shrinks, once.
- With either, the line about shrinkage counts the kept pairs, even if there are none.
- A kept correlation is printed at the repair's places, or with as many more as it needs.
- If a group is impossible by itself, the evidence is what its own table would get, at the places
  that its own numbers need. Its variables keep their order and names, even x1, x2 and so on. It's the
  first such group on the command line, and there's no repair.
- A suspect is a variable that `--doubt` could name alone and get a repair, even at 100%. They're
  listed by their least shrinkage, with ties in the table's order. `--places` has no effect on that.
- NAMES is one row of CSV, whatever the table's separator, with quotes and spaces as in a table.
  These are refused, even for a possible table: a name that's blank, unknown or given twice, a list
  that isn't one row, a `--keep` of one name, and two different ones of the three options. A comma
  at the end of NAMES is a blank name.
- With `--repair-only`, a possible table that needs no shrinking gets just its usual verdict on
  standard error, even if it was rounded.
- With `--repair-only`, a report that can't be written to standard error isn't lost output. The
  table is still printed, and the exit code is the verdict.
- `--help` checks no table, and prints to standard output even beside `--repair-only`.
- The evidence leaves out variables whose weight is 0. Its weights have no common factor, and the
  first is positive. They're usually short, but needn't be the shortest or the fewest.
- A possible table that's singular is reported with its rank.
- A repair shrinks further than the stated minimum if rounding would undo it. With nothing kept, it
  needn't use the least shrinkage that would survive rounding. With 4 more places than the table
  needs, nothing is rounded.
- `--places` has no limit. A huge one runs until it's stopped or memory runs out.
- Zeros at the end of a number don't count toward the places that a table needs.
- Names have to be different, not blank, and free of control characters. Names down the side have
  to match those along the top, in order.
- To be sure that names that are numbers are read, put them along the top and down the side, with a
  blank corner. Under any other corner they're refused, since they could be correlations.
- A lone variable that's named both along the top and down the side needs a blank corner too, or it
  could be two variables with a word such as `nan` for their correlation.
- The separator is the last comma, semicolon or tab in the last line that isn't inside quotes, or
  spaces if there's none. So between spaces, a last name with a comma in it has to be quoted.
- Between spaces there are no blank cells. Even a quoted one is skipped, and the rest move left.
- Input is UTF-8. Spaces around an unquoted cell or just inside its quotes are ignored, and a
  decimal comma is refused.
- Noise in a last digit is refused, as in a diagonal of 0.9999999999999999 or halves that differ.
- These layouts are refused: a space outside a cell's quotes, as in `"a", "b"`, a tab after each
  comma, lines that end in a lone CR, and R's `[1,]` and `[,1]` labels.
- If several blank rows could be a variable, the first is named. A table that's refused for any
  other reason gets that reason instead.
- Below a lone 1 with no other separator, blank cells are counted by tabs. Blank rows above it are
  skipped, so a tab-separated export with no names, in which every variable but the last is
  constant, is read as a table of one variable.
