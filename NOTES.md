# Notes

## Rules that must always hold
1. My numbers are read exactly as I wrote them, or I'm told why they can't be.
2. An impossible table is never accepted, however narrowly it fails.
3. A possible table is never rejected, even if one variable is a combination of the others.
4. Every rejection comes with whole-number weights whose variance is exactly the negative number
   that's printed.
5. Every least shrinkage that I'm told is enough, and one step less isn't.
6. A suggested repair passes if I feed it back just as it was printed.
7. A repair never strengthens a correlation or reverses its sign.
8. A repair never changes the value of a correlation that I keep.
9. I'm told that no repair can pass only with weights that show it from kept correlations alone.
10. No suspect is missed or wrongly listed.
11. With `--repair-only`, standard output is one whole table or nothing, unless I'm told that output
    was lost.
12. `--repair-only` never changes the verdict or its exit code.
13. When something is kept, no smaller shrinkage than my repair's would pass at its places, counting
    in steps of 0.01% from the "To pass" figure, or from 0 for a possible table.
14. When something is kept and I give no `--places`, rounding costs me less than 1 percentage point
    of shrinkage.

## Other rules
Reading a table
- Input is UTF-8. Spaces around an unquoted cell or just inside its quotes are ignored.
- The separator is the last comma, semicolon or tab in the last line that isn't inside quotes, or
  spaces if there's none. So between spaces, a last name with a comma in it has to be quoted, and
  `a,b` above a lone 1 is one name.
- Between spaces there are no blank cells. Even a quoted one is skipped, and the rest move left. But
  below a lone 1 with no other separator, a blank row's cells are counted by its tabs.
- Of the blank rows that could be a variable, the first is named, unless the table is refused for
  some other reason too.
- Names have to be different, not blank, and free of control characters. Names down the side have
  to match those along the top, in order.
- Names that could be correlations are only sure to be read along the top and down the side, with a
  blank corner. Under any other corner, names that are numbers are refused. So is a lone variable
  that's named twice with no blank corner, since its name could be a word such as `nan`.
- These are refused: a decimal comma, a space outside a cell's quotes, as in `"a", "b"`, a tab after
  each comma, lines that end in a lone CR, and R's `[1,]` and `[,1]` labels.

Lists of names
- NAMES is separated by commas whatever the table's separator, and its quotes and spaces are read
  as in a table.
- These are refused, even for a possible table: a name that's blank, unknown or given twice, a list
  that isn't one row, and a `--keep` of one name. A comma at the end of NAMES is a blank name.

The report
- A correlation beyond 1 or -1 makes a table impossible, and gets weights like any other.
- The evidence leaves out variables whose weight is 0. Its weights have no common factor, and the
  first is positive. They needn't be the shortest or the fewest.
- With `--keep` or `--doubt`, the "To pass" line counts the kept pairs, even if there are none.
- Of the groups that are impossible by themselves, the first on the command line is shown. It gets
  the evidence that its own table would, at the places that its own numbers need. Its variables keep
  their order and names, even x1, x2 and so on.
- A variable is a suspect even if its correlations would have to shrink by 100%. Ties are in the
  table's order, and `--places` has no effect on the list.
- With `--repair-only`, a possible table that's rounded but not shrunk gets just its usual verdict
  on standard error.

Repairs
- The correlations that aren't kept all move toward 0 by the same percentage, even one between two
  doubted variables. The nearest possible table isn't looked for.
- A repair never states less than the "To pass" figure, even where less would happen to pass once
  it's rounded.
- A kept correlation is printed at the repair's places, or with as many more as it needs.
- Zeros at the end of a number don't count toward the places that a table needs.
- `--places` has no limit. A huge one runs until it's stopped or memory runs out.
