# Notes

## Open questions about the spec
- **What does it mean to shrink?** Here every correlation moves toward 0 by the same percentage.
  The nearest possible table would change some less and others more, and isn't looked for.
- **Is a correlation beyond 1 or -1 a mistake in the file, or an impossible table?** Here it's an
  impossible table, and gets weights like any other.
- **Should a diagonal of 0.9999999999999999, or two halves that differ in the last digit, be
  forgiven?** Floating-point programs write such tables. Here they're refused as unreadable, since
  an exact verdict can't rest on a guess at what was meant.
- **Is a blank last row and column padding, or a variable with no correlations?** Spreadsheets pad
  that way, but pandas writes the same for a constant last variable if it writes no names. Here it's
  padding, so the verdict is on the other variables, with no warning. With names, it's refused.
- **Should looser layouts be read?** Here these are refused: a space outside a cell's quotes, as in
  `"a", "b"`, a tab after each comma, lines that end in a lone CR, and R's `[1,]` and `[,1]` labels.
- **Should `--places` have a limit?** Here it has none. Ten million takes seconds for three variables,
  and a far larger number runs until it's stopped or memory runs out.

## Rules that must always hold
1. My numbers are read exactly as I wrote them, or I'm told why they can't be.
2. An impossible table is never accepted, however narrowly it fails.
3. A possible table is never rejected, even if one variable is a combination of the others.
4. Every rejection comes with whole-number weights whose variance is exactly the negative number
   that's printed.
5. The shrinkage that I'm told is enough, and one step less isn't.
6. A suggested repair passes if I feed it back just as it was printed.
7. A repair never strengthens a correlation or reverses its sign.

## Other rules
- The evidence leaves out variables whose weight is 0. Its weights have no common factor, and the
  first is positive. They're usually short, but needn't be the shortest or the fewest.
- A possible table that's singular is reported with its rank.
- A repair shrinks further than the stated minimum if rounding would undo it. It needn't use the
  least shrinkage that would survive rounding.
- Zeros at the end of a number don't count toward the places that a table needs.
- Names have to be different, not blank, and free of control characters. Names down the side have
  to match those along the top, in order.
- To be sure that names that are numbers are read, put them along the top and down the side, with a
  blank corner. Under any other corner they're refused, since they could be correlations.
- A lone variable that's named both along the top and down the side needs a blank corner too, or it
  could be two variables with a word such as `nan` for their correlation.
- The separator is the last comma, semicolon or tab in the last line that isn't inside quotes, or
  spaces if there's none. So between spaces, a last name with a comma in it has to be quoted.
- Between spaces there are no blank cells. Even a quoted one is skipped, and the rest move left.
- Input is UTF-8. Blank rows are skipped, spaces around an unquoted cell or just inside its quotes
  are ignored, and a decimal comma is refused.
