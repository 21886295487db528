# corrcheck

corrcheck tells you whether any real data could have the correlations in a table. A table that's
assembled from separate estimates can describe something that can't exist, and corrcheck decides
that exactly, with no rounding error. If your table is impossible, it shows you why, says how far
the correlations have to shrink, and prints a repaired table.

## Checking a table
Build the program with `stet build -o tmp/corrcheck`, and give it a file. With no file, it reads
standard input.

    $ printf 'stocks,1\nbonds,0.9,1\ngold,0.8,-0.7,1\n' > markets.csv
    $ tmp/corrcheck markets.csv
    Impossible: no real data has these correlations.

    Standardize these variables, multiply each by its weight, and add them up:
       1  stocks
      -1  bonds
      -1  gold
    The sum's variance would be exactly -1.8, which is below zero.

    To pass, every correlation has to shrink toward 0 by 37.61%. 37.60% isn't enough.
    Shrunk by 37.61% and rounded toward 0 at 4 places, this table passes exactly as printed:

    ,stocks,bonds,gold
    stocks,1.0000,0.5615,0.4991
    bonds,0.5615,1.0000,-0.4367
    gold,0.4991,-0.4367,1.0000

No real variance is negative, so those weights show that the table is impossible. A table is
*possible*, or positive semidefinite, if there are no such weights. If some of its variables are
exact combinations of others, you're told its rank too.

The program exits with 0 if the table is possible, 1 if it's impossible, 2 if it can't be read or
the options are refused, and 3 if the output was lost.

`--places N` sets the repair's decimal places. By default it has as many as the table needs, and at
least 4. Rounding can undo a repair, which then shrinks beyond the "To pass" figure, so read its
"Shrunk by" line. With nothing kept (see below), that may be more than the least that would pass.

## Handing the table on
With `--repair-only`, standard output has just the repair, and the rest goes to standard error:

    $ tmp/corrcheck --repair-only --places 2 markets.csv > use.csv 2> report.txt
    $ tmp/corrcheck use.csv
    Possible: real data can have these correlations.

A possible table comes out in the same form, rounded toward 0. If it wouldn't be possible once it's
rounded, it's shrunk until it passes, and you're told. That never happens at the default places.

    $ printf '1\n0.69,1\n0.91,0.91,1\n' | tmp/corrcheck --repair-only --places 1 > use.csv
    Possible: real data can have these correlations.

    Rounding alone would make it impossible.
    Shrunk by 1.10% and rounded toward 0 at 1 place, this table passes exactly as printed:

The exit code is still the verdict on the table that you gave, so a repaired one exits with 1. If
standard error can't be written, you still get the table and that exit code, but you aren't told
what was lost, even if it said that your table was shrunk. The option works with `--keep` and
`--doubt`, below, and standard output is empty if no repair can pass. It's refused with
`--suspects`.

## Repairing only what's in doubt
One bad estimate needn't weaken the rest. `--suspects` lists each variable whose correlations could
be shrunk alone to make the table possible, with the least shrinkage first:

    $ printf 'oil,1\ngas,0.7,1\ncoal,0.3,0.2,1\npower,0.7,-0.2,0.2,1\n' > energy.csv
    $ printf 'steel,0.3,0.2,0.4,0.2,1\n' >> energy.csv
    $ tmp/corrcheck --suspects energy.csv | tail -4
    Doubting any one of these would do, if its correlations shrink by:
       9.81%  oil
      16.22%  gas
      16.22%  power

Choose the one whose estimates you trust least, and give it to `--doubt`:

    $ tmp/corrcheck --doubt oil energy.csv | tail -9
    To pass with 6 of 10 correlations kept, the rest have to shrink toward 0 by 9.81%. 9.80% isn't enough.
    Shrunk by 9.81% and rounded toward 0 at 4 places, this table passes exactly as printed:

    ,oil,gas,coal,power,steel
    oil,1.0000,0.6313,0.2705,0.6313,0.2705
    gas,0.6313,1.0000,0.2000,-0.2000,0.2000
    coal,0.2705,0.2000,1.0000,0.2000,0.4000
    power,0.6313,-0.2000,0.2000,1.0000,0.2000
    steel,0.2705,0.2000,0.4000,0.2000,1.0000

- `--doubt NAMES` keeps every correlation that involves none of those variables. Repeat it to add
  more, as you'll have to if there are no suspects.
- `--keep NAMES` keeps the correlations among two or more variables. Repeat it for separate groups.
  Those between groups aren't kept.
- NAMES is one comma-separated row, as in `--keep 'Bunds,"Gilts, 10y"'`. If it begins with a dash,
  write `--doubt=-x`. Use only one of the three options in a run.

A kept correlation is never rounded, whatever `--places` says. If a group is impossible by itself,
no repair can pass, and you get weights for that group alone.

When something is kept, the repair has the least shrinkage that passes once it's rounded, counting
from the "To pass" figure, or from 0 for a possible table. That can be far more if some kept
variables are combinations of each other, like a total and its parts. So if you give no `--places`,
and the default ones would cost 1 percentage point or more, the repair has the "To pass" figure
itself, at 4 more places than the table needs, which leaves nothing to round. Places that you give
are obeyed, even if they cost 100%.

## Input
- Cells are separated by commas, semicolons, tabs or spaces, and may be quoted as in CSV.
- Give the whole square or either triangle. The diagonal has to be exactly 1, and a correlation
  that's given twice has to be the same. An upper triangle needs blank cells, so spaces won't do.
- Names may run along the top, down the side, or both. Without any, they're x1, x2 and so on.
- Numbers are decimals of any length, such as `-.25` or `2.5e-01`, with an exponent from -9999 to
  9999.
- A table with no names is refused if, below its last row of numbers, there's a row of only blank
  cells, with more cells than the table has variables. That's how an export shows a last variable
  that was constant. Cells are counted by the table's own separator. Other blank rows and trailing
  separators are skipped, as is padding around a table with names.

**Put names along the top if a variable could go missing.** Without them, a triangle that's cut
short at the end of a row is read as a smaller table. An export with no names can also lose a
constant variable without warning. That happens if it's separated by spaces, or if it's separated
by tabs and its blank rows are above a lone 1. Names along the top prevent these losses, except in
a triangle that's cut down to its first row, where `a,b` above the 1 is read as one name.

## How long it takes
Time grows with the fifth power of the variables, and the square of the places. These times are for
four cores with AVX-512:

| Variables | Places | Accepting | Rejecting, with a repair |
|-:|-:|-:|-:|
| 200 | 4 | 0.1 s | 0.5 s |
| 500 | 2 | 1.5 s | 13 s |
| 1,000 | 2 | 31 s, in 320 MB | not timed (700 variables take 64 s) |

- **Long numbers.** One or two cost little, but the cost climbs with their count and their length.
  Twenty entries of `1e-300` among 200 variables took 21 s, against 0.1 s with zeros there. If
  they're spread over more than about one variable in six, the table takes as long as if all its
  numbers were that long. The correlations `0.3 ** abs(i - j)` for 200 variables took 36 s at full
  precision, against 0.1 s at 6 places. So round tiny correlations first if you can.
- **Fewer places.** With one variable in doubt, they take about as long as the default. If most
  correlations aren't kept, and rounding costs many points of shrinkage, they can take several times
  as long. For 300 variables at full precision, the worst table that was tried took 44 to 60 s at
  `--places 9`, against 18 s at the default.
- **`--suspects`** tries each variable in the evidence. If that's all of them, then at 4 places it
  takes about 1.5 s for 100 variables, and 25 s for 200.
- **`--repair-only`** doubles the time to accept a table, since what it prints is checked again.

## What's proved and what's only tested
These are **proved,** for tables of any size:
- A well-formed table is read with exactly its numbers and names, and any other text is refused.
- The verdict is right, and the exit code gives it unless the options were refused or output was
  lost. A rejection's weights have exactly the negative variance that's printed.
- The "To pass" figure is the least that's enough before rounding, in steps of 0.01%.
- A repair passes if you feed it back. It has your names, and the exact value of each correlation
  that your options keep. The rest are shrunk and rounded just as it says, so none gets stronger or
  changes its sign. Its places, and its shrinkage when something is kept, follow the rules above.
- You're told that no repair can pass only if no possible table has the kept correlations.
- The count of kept correlations is right, and so are the suspects, their figures and their order.
- Unless you're refused or output is lost, `--repair-only` prints one whole repair, or nothing if
  none can pass. A possible table is shrunk only if rounding would make it impossible, and with as
  many places as it needs, none of its numbers changes.
- The elimination and the searches end. Nothing panics, apart from the limit below and running out
  of memory or stack.

Two things are **checked on every run.** A repair is chosen by reading its text back and eliminating
it again. The elimination also panics rather than go beyond the numbers that it's proved for, which
would take over 500 GB.

These are **only tested:**
- A singular table's rank is right, the weights are short and in lowest terms, and the first
  impossible group is the one that's shown, with its own table's evidence.
- With nothing kept, an impossible table's repair goes beyond the "To pass" figure only if rounding
  would undo it. Nothing proves that it stays close, since floating point guesses where to look.
- Your options and your file are read as you gave them, and the table's places are the fewest that
  hold its numbers. Bad options and lists of names are refused, and each refusal gives its reason
  and leaves standard output empty.
- The suspects line up, a possible table's verdict is worded as shown, and runs don't take too long.

The proofs rest on definitions that are for a reader to judge: `is_semidefinite`, `is_enough_for`,
`written` and `is_in`, and those in src/repairs.stet and src/grids.stet. No proof says that the
layout that's read is the one you meant, or that a semidefinite table can come from real data, which
is a textbook fact. They assume that Stet's libraries meet their claims and return, and that
parallel work has a plain loop's result.

## Working on it
The decimals become integers, and Bareiss's elimination removes one variable at a time from one
triangle, dividing each step by the pivot before it (src/elimination.stet). Variables with long
numbers are rescaled first (src/scales.stet), and sixteen entries are worked on at once, on all
cores (src/triangles.stet, src/blocks.stet).

src/suggestions.stet chooses a repair's places, and one of the two searches in src/searches.stet.
Floating point guesses which shrinkages fail (src/axes.stet). When something is kept, each guess is
checked exactly (src/witnesses.stet), so few shrinkages need an elimination.

The claims are at the top of each function, and those in src/main.stet tie them together. Their
reasons are in src/proofs/, and in balanced.stet, determinants.stet and bareiss.stet, which aren't
compiled. `stet prove --thorough` proves them.

`stet test --thorough --scripts` runs the tests, which also check the definitions from outside,
against determinants and against Python's fractions (test/reference.py). test/speed.py times the
built program. The scripts in slow/ time larger tables, and are run by hand, with the program's path
in PROGRAM.
