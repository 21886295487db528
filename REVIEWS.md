# Reviews

## 2027-01-09, at d2e95d1
One bug was found. No verdict, evidence, least shrinkage or suspect was wrong, every repair passed,
and nothing panicked.

### Bug: a repair wipes out correlations that needed to shrink by about 1%
    $ printf '1\n0.6346,1\n0.8902,0.9170,1\n0.5690,0.5962,0.6451,1\n' > t.csv
    $ corrcheck --repair-only --places 2 --keep x1,x2,x3 t.csv

The table is possible, and isn't singular. It's a sample's correlations at 4 places, in which x3 is
the total of x1 and x2.

- **The right answer** is a shrinkage near 1.04%, the least that survives rounding. That gives x4
  the row `0.56,0.58,0.63,1.00`, which the program accepts when it's fed back.
- **The program** prints `x4,0.00,0.00,0.00,1.00` and exits with 0. Standard error says "Shrunk by
  98.45%", and gives no hint that less would do. A script hands on a table in which x4 is unrelated
  to the rest.
- **Why it's wrong.** README.md says that such a table is shrunk until it passes, and that any extra
  is usually little. NOTES.md allows more than the least, but names only a *singular* kept group as
  going this far. No owner would want a possible table's correlations erased when 1% would do.

It happens to impossible tables too, and with `--doubt`. With `--places 2 --doubt x4`, the table
`1\n0.2090,1\n0.7179,0.8308,1\n0.3445,0.3932,0.4810,1\n` needs 19.85%, and survives rounding at
21.16% (`0.27,0.30,0.37`). It's shrunk by 89.83% (`0.03,0.03,0.04`).

Among random tables with such a total in the kept group, at `--places 2`, 18 of 330 possible ones
and 15 of 192 impossible ones were shrunk by over 25 points more than they needed. At the default
places, none of 365 impossible ones was.

### For the owner to decide
README.md or NOTES.md names each of these gaps, but they could hurt a user.
1. **A singular kept group can erase the rest, even at the default places.** With three variables
   kept at -0.5 among 200, a table needed 5.68%, and its repair was shrunk by 99.65%. `--places 8`
   gives 5.68%, but the report doesn't suggest it.
2. **Tiny correlations at full precision take minutes.** Accepting 300 variables with the
   correlations `0.3 ** abs(i - j)`, as Python prints them, took 4.5 minutes. At 6 places it takes
   0.4 s. And "a few longer numbers cost little" has a limit: 20 entries of `1e-300` among 200
   variables take 29 s, against 0.06 s with zeros there.
3. **A last variable whose correlations are all missing is dropped with no warning,** if the table
   has no names. `1.0,0.5,\n0.5,1.0,\n,,\n` is called possible, and `--repair-only` hands on two
   variables of the three.
4. **A possible table can be shrunk with no sign of it,** if standard error is closed. The exit code
   is 0. This is where NOTES.md's two open questions meet.

### What was tried
- About 12,000 random tables of up to 19 variables, against a new checker in Python's fractions:
  singular and barely impossible ones, odd names, each option, and each repair fed back. It compared
  the verdict, rank, weights, shrinkage, suspects and both streams.
- By hand: empty input, a table given twice, byte order marks, CRLF, decimal commas, titles, names
  that are numbers or have quotes or joiners, `1e9999`, bad options and lists, and up to a million
  places.
- Streams that are closed, full, broken, slow or non-blocking, a limit on file size, and signals
  while reading, working and writing. A lost table always gave exit code 3.
- Times for up to 300 variables, with long numbers and singular kept groups. 1,000 weren't tried.
