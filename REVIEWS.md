# Reviews

## 2027-01-09, at d2e95d1
One bug was found. No verdict, evidence, least shrinkage or suspect was wrong, every repair passed,
and nothing panicked.

### Bug: a repair wipes out correlations that needed to shrink by about 1%
    $ printf '1\n0.6346,1\n0.8902,0.9170,1\n0.5690,0.5962,0.6451,1\n' > t.csv
    $ corrcheck --repair-only --places 2 --keep x1,x2,x3 t.csv

The table is possible, and isn't singular. It's a sample's correlations at 4 places, in which x3 is
the total of x1 and x2.

- **The right answer** is a shrinkage near 1.04%, the least that survives rounding. That gives x4
  the row `0.56,0.58,0.63,1.00`, which the program accepts when it's fed back.
- **The program** prints `x4,0.00,0.00,0.00,1.00` and exits with 0. Standard error says "Shrunk by
  98.45%", and gives no hint that less would do. A script hands on a table in which x4 is unrelated
  to the rest.
- **Why it's wrong.** README.md says that such a table is shrunk until it passes, and that any extra
  is usually little. NOTES.md allows more than the least, but names only a *singular* kept group as
  going this far. No owner would want a possible table's correlations erased when 1% would do.

It happens to impossible tables too, and with `--doubt`. With `--places 2 --doubt x4`, the table
`1\n0.2090,1\n0.7179,0.8308,1\n0.3445,0.3932,0.4810,1\n` needs 19.85%, and survives rounding at
21.16% (`0.27,0.30,0.37`). It's shrunk by 89.83% (`0.03,0.03,0.04`).

Among random tables with such a total in the kept group, at `--places 2`, 18 of 330 possible ones
and 15 of 192 impossible ones were shrunk by over 25 points more than they needed. At the default
places, none of 365 impossible ones was.

### For the owner to decide
README.md or NOTES.md names each of these gaps, but they could hurt a user.
1. **A singular kept group can erase the rest, even at the default places.** With three variables
   kept at -0.5 among 200, a table needed 5.68%, and its repair was shrunk by 99.65%. `--places 8`
   gives 5.68%, but the report doesn't suggest it.
2. **Tiny correlations at full precision take minutes.** Accepting 300 variables with the
   correlations `0.3 ** abs(i - j)`, as Python prints them, took 4.5 minutes. At 6 places it takes
   0.4 s. And "a few longer numbers cost little" has a limit: 20 entries of `1e-300` among 200
   variables take 29 s, against 0.06 s with zeros there.
3. **A last variable whose correlations are all missing is dropped with no warning,** if the table
   has no names. `1.0,0.5,\n0.5,1.0,\n,,\n` is called possible, and `--repair-only` hands on two
   variables of the three.
4. **A possible table can be shrunk with no sign of it,** if standard error is closed. The exit code
   is 0. This is where NOTES.md's two open questions meet.

### What was tried
- About 12,000 random tables of up to 19 variables, against a new checker in Python's fractions:
  singular and barely impossible ones, odd names, each option, and each repair fed back. It compared
  the verdict, rank, weights, shrinkage, suspects and both streams.
- By hand: empty input, a table given twice, byte order marks, CRLF, decimal commas, titles, names
  that are numbers or have quotes or joiners, `1e9999`, bad options and lists, and up to a million
  places.
- Streams that are closed, full, broken, slow or non-blocking, a limit on file size, and signals
  while reading, working and writing. A lost table always gave exit code 3.
- Times for up to 300 variables, with long numbers and singular kept groups. 1,000 weren't tried.

## 2027-01-09, a second review, at a605e9f
Two bugs were found, and both are minutes of work where seconds would do. No answer was wrong, and
nothing panicked. The code hasn't changed since the review above, so its bug is still open. Times
are on four cores with AVX-512.

### Bug: `--suspects` takes five minutes to find three suspects among 400 variables
This prints small correlations at 4 places, with one impossible trio:

    import random
    random.seed(1)
    R = [[f"{random.randint(-150, 150)}e-4" for _ in range(i)] for i in range(400)]
    R[1], R[2] = [0.9], [0.9, -0.9]
    for row in R: print(*row, 1, sep=",")

- **The right answer** is x3, x2 and x1, in about 10 s. The evidence has only those three, so no
  other variable can be a suspect, and `--doubt` takes 2.6 s on each of them.
- **The program** prints that evidence, and then the right list after 293 s. Without `--suspects`,
  the whole report and repair take 3.6 s.
- **Why it's wrong.** One bad estimate in a large table is what the option is for. README.md says
  that every variable is tried, and gives 25 s for 200, but a user can get the same list by hand in
  a few seconds.

A sample's correlations among 300 variables, with one of them spoiled, took 58 s, against 1 s
without the option.

### Bug: `--places 6` makes a 12-second repair take eight minutes
This prints 300 variables at full precision. x3 is the total of x1 and x2, and x300's correlations
are too strong:

    import random
    random.seed(1)
    r = 0.7071067811865475
    R = [[random.uniform(-.03, .03) for _ in range(i)] for i in range(300)]
    R[1], R[2], R[-1] = [0], [r, r], [5 * c for c in R[-1]]
    for row in R[3:]: row[2] = (row[0] + row[1]) * r
    for row in R: print(*row, 1)

With `--doubt x300`, it needs to shrink by 37.02%.

| Places | Time | Shrunk by |
|-|-:|-:|
| the default | 12 s | 37.02% |
| `--places 4` | 33 s | 99.75% |
| `--places 6` | 497 s | 100.00% |
| `--places 8` | stopped after 120 s | |

- **The right answer** is a repair in about the time that the default takes. Asking for shorter
  numbers shouldn't cost 40 times as much, and neither README.md nor NOTES.md says that it can.
- **The program** is silent for eight minutes after its "To pass" line, and then sets all of x300's
  correlations to 0. README.md warns of that loss, but not of the time.

Two samples of 200 variables, each with such a total, took 33 s and 42 s at `--places 6`, against
1.4 s at the default.

### For the owner to decide
1. **The evidence can bury a plain typo.** NOTES.md says that the weights needn't be the fewest. In
   90 samples of 30 to 200 variables, one correlation was set to 1.05, which two weights would show.
   In 12 the evidence had over ten variables, and in one it had 72. Nothing in the report says that
   a correlation is beyond 1.
2. **A lower triangle that's cut short at the end of a row is checked as a smaller table,** unless
   it has names along the top. `a,1\nb,.9,1\nc,.8,-.7,1\n` is impossible, and without its last line
   it's possible. No program could tell, but "Possible" doesn't say how many variables were read, so
   the user can't either.

### What was tried
- 600 tables of 15 to 70 variables at up to 30 places, most of them singular or nearly so, against
  an elimination in Python's integers: the verdict, rank, weights, least shrinkage and repair.
- About 8,400 repairs with `--doubt` at the default places, of yield curves, near duplicates, totals
  and shares of a whole. None was shrunk by over 1 point more than the least.
- Samples at full precision, including some with fewer observations than variables.
- 1,000 variables at 2 places. Accepting took 14 s and 314 MB, and a repair took 179 s and 804 MB.
- Files reached through links, named pipes and `/dev/stdin`, with odd names, replaced during a run,
  and cut at every byte in five layouts. The program's output piped back into it.
- Tables as R, pandas, NumPy, Markdown and journals print them, and misspelled or repeated options.
- One core, 16 runs at once, and Valgrind's processor, which has no AVX-512. The output was the same.
