# corrcheck

Decides exactly whether a table of correlations is possible, which is to say positive semidefinite.
If it isn't, you get whole-number weights whose variance would be negative, how far the
correlations have to shrink, and a repaired table.

Build it with `stet build -o tmp/corrcheck`, and run `tmp/corrcheck [options] [FILE]`. With no file,
it reads standard input.

    $ printf 'stocks,1\nbonds,0.9,1\ngold,0.8,-0.7,1\n' > markets.csv
    $ tmp/corrcheck markets.csv
    Impossible: no real data has these correlations.

    Standardize these variables, multiply each by its weight, and add them up:
       1  stocks
      -1  bonds
      -1  gold
    The sum's variance would be exactly -1.8, which is below zero.

    To pass, every correlation has to shrink toward 0 by 37.61%. 37.60% isn't enough.
    Shrunk by 37.61% and rounded toward 0 at 4 places, this table passes exactly as printed:

    ,stocks,bonds,gold
    stocks,1.0000,0.5615,0.4991
    bonds,0.5615,1.0000,-0.4367
    gold,0.4991,-0.4367,1.0000

`--places` sets the repair's decimal places. By default it has as many as the table needs, and at
least 4. With `--keep` or `--doubt`, below, it may get more.

It exits with 0 if the table is possible, 1 if it's impossible, 2 if it can't be read or the options
are refused, and 3 if the output was lost.

## Handing the table on
With `--repair-only`, standard output has just the repair, and the rest goes to standard error:

    $ tmp/corrcheck --repair-only --places 2 markets.csv > use.csv 2> report.txt
    $ tmp/corrcheck use.csv
    Possible: real data can have these correlations.

A possible table comes out in the same form, rounded toward 0. If it wouldn't be possible once it's
rounded, it's shrunk until it passes, and you're told. That never happens at the default places.

    $ printf '1\n0.69,1\n0.91,0.91,1\n' | tmp/corrcheck --repair-only --places 1 > use.csv
    Possible: real data can have these correlations.

    Rounding alone would make it impossible.
    Shrunk by 1.10% and rounded toward 0 at 1 place, this table passes exactly as printed:

The exit code is still the verdict on the table that you gave, so a repaired one exits with 1. It
works with `--keep` and `--doubt`, below, and standard output is empty if no repair can pass. It's
refused with `--suspects`.

## Repairing only what's in doubt
One bad estimate needn't weaken the rest. `--suspects` lists each variable whose correlations could
be shrunk alone to make the table possible:

    $ printf 'oil,1\ngas,0.7,1\ncoal,0.3,0.2,1\npower,0.7,-0.2,0.2,1\n' > energy.csv
    $ printf 'steel,0.3,0.2,0.4,0.2,1\n' >> energy.csv
    $ tmp/corrcheck --suspects energy.csv | tail -4
    Doubting any one of these would do, if its correlations shrink by:
       9.81%  oil
      16.22%  gas
      16.22%  power

Choose the one whose estimates you trust least, and give it to `--doubt`:

    $ tmp/corrcheck --doubt oil energy.csv | tail -9
    To pass with 6 of 10 correlations kept, the rest have to shrink toward 0 by 9.81%. 9.80% isn't enough.
    Shrunk by 9.81% and rounded toward 0 at 4 places, this table passes exactly as printed:

    ,oil,gas,coal,power,steel
    oil,1.0000,0.6313,0.2705,0.6313,0.2705
    gas,0.6313,1.0000,0.2000,-0.2000,0.2000
    coal,0.2705,0.2000,1.0000,0.2000,0.4000
    power,0.6313,-0.2000,0.2000,1.0000,0.2000
    steel,0.2705,0.2000,0.4000,0.2000,1.0000

- `--doubt NAMES` keeps every correlation that involves none of those variables. Repeat it to add
  more, as you'll have to if there are no suspects.
- `--keep NAMES` keeps the correlations among two or more variables. Repeat it for separate groups.
  Those between groups aren't kept.
- NAMES is one comma-separated row, as in `--keep 'Bunds,"Gilts, 10y"'`. If it begins with a dash,
  write `--doubt=-x`. Use only one of the three options in a run.

A kept correlation is never rounded, whatever `--places` says. If a group is impossible by itself,
no repair can pass, and you get weights for that group alone.

When something is kept, the repair has the least shrinkage that passes once it's rounded, counting
from the "To pass" figure, or from 0 for a possible table. That can be far more if some kept
variables are combinations of each other, like a total and its parts. So if you give no `--places`,
and the default ones would cost 1 percentage point or more, the repair has the "To pass" figure
itself, at 4 more places than the table needs. Places that you give are obeyed, whatever they cost.

## Input
- Cells are separated by commas, semicolons, tabs or spaces, and may be quoted as in CSV.
- Give the whole square or either triangle. The diagonal has to be exactly 1, and a correlation
  that's given twice has to be the same. An upper triangle needs blank cells, so spaces won't do.
- Names may run along the top, down the side, or both. Without any, they're x1, x2 and so on.
- Numbers are decimals of any length, such as `-.25` or `2.5e-01`, with an exponent from -9999 to
  9999.
- A table with no names is refused if, below its last row of numbers, there's a row of only blank
  cells, with more cells than the table has variables. That's how an export shows a last variable
  that was constant. Cells are counted by the table's own separator, and between spaces there are no
  blank ones. Other blank rows and trailing separators are skipped, as is padding around a table
  with names.

**Put names along the top if a variable could go missing.** Without them, a triangle that's cut
short at the end of a row is read as a smaller table. An export with no names can also lose a
constant variable without warning. That happens if it's separated by spaces, or if it's separated
by tabs and its blank rows are above a lone 1. Names along the top prevent these losses, except in
a triangle that's cut down to its first row, where `a,b` above the 1 is read as one name.

## How it works
The decimals become integers, and Bareiss's elimination removes one variable at a time from one
triangle, dividing each step by the pivot before it (src/elimination.stet). Sixteen entries are
worked on at once, on all cores (src/triangles.stet, src/blocks.stet). Floating point only guesses
the shrinkage, and every answer is confirmed in integers.

When something is kept, each shrinkage is tried in turn until one survives rounding. Floating point
guesses weights against it (src/axes.stet), and those are checked exactly (src/witnesses.stet), so
few need an elimination.

Time grows with the fifth power of the variables, and the square of the places. A few longer numbers
cost little, since their variables are rescaled first (src/scales.stet). But if they're spread over
more than about one variable in six, the table takes as long as if all its numbers were that long.
On four cores with AVX-512:

| Variables | Places | Accepting | Rejecting, with a repair |
|-:|-:|-:|-:|
| 200 | 4 | 0.1 s | 0.5 s |
| 500 | 2 | 1.5 s | 13 s |
| 1,000 | 2 | 31 s, in 320 MB | not timed (700 variables take 64 s) |

With one variable in doubt, fewer places take about as long as the default. If most correlations
aren't kept, and rounding costs many points of shrinkage, the search can take several times as long
as the rest of the run. For 300 variables at full precision, the worst table that was tried took 44
to 60 s at `--places 9`, against 18 s at the default.

Only a variable in the evidence can be a suspect, so `--suspects` eliminates the table without each
of those in turn, which is quicker than `--doubt` on each. If the evidence has every variable, then
at 4 places that takes about 1.5 s for 100 variables, and 25 s for 200. `--repair-only` doubles the
time to accept a table, since what it prints is checked again.

## What's proved, checked and tested
Here a table is *possible* if no whole-number weights give it a negative variance.

**Proved,** for tables of any size
- **Reading.** Every well-formed table is read, and any other text is refused. The table has exactly
  the numbers and names in its cells, with none changed, left out or made up.
- **The verdict.** The table that was read is accepted if it's possible, and rejected if it isn't,
  singular or not. The exit code says which, unless the options were refused or output was lost.
  This covers the rescaling, the elimination, that its divisions are exact, and its vector kernel,
  in which nothing overflows.
- **The evidence.** A rejection prints whole-number weights beside their variables' names. The
  variance that it prints is exactly theirs, and is negative.
- **What's kept.** If your lists of names are accepted, the correlations that are kept are just those
  that `--keep` or `--doubt` describes, and the count that's printed is theirs.
- **The least shrinkage.** The percentage in the line that begins "To pass" is enough to make the
  table possible, before any rounding. So is any larger one up to 100%. No smaller one is, in steps
  of 0.01%.
- **The repair.** It passes if you feed it back. It has your names, and each kept correlation's
  exact value. The others are shrunk and rounded toward 0 just as its "Shrunk by" line says. None is
  stronger than yours, or of the opposite sign.
- **No needless shrinking, when something is kept.** No smaller shrinkage would pass at the repair's
  places, counting from the "To pass" figure, or from 0 for a possible table.
- **The repair's places.** They're the ones that you gave, if any. Otherwise they're the table's,
  and at least 4. But if something is kept, and no repair passes there with less than 1 point more
  than the "To pass" figure, it has that figure, at 4 more places than the table's. So with
  something kept, places that you didn't give cost you less than 1 point.
- **No repair.** You're told that none can pass only with weights for variables whose correlations
  with each other are all kept. No possible table has those correlations, whatever its others are.
- **The suspects.** A variable is listed just if doubting it alone gets a repair, and then once, with
  its least shrinkage. The least comes first, and ties are in the table's order.
- **Just the table.** With `--repair-only`, once your table and options are accepted for checking,
  standard output gets one whole repair, or nothing if none can pass. If that output is lost, the
  exit code says so. Otherwise the verdict and exit code are the same as without the option. The
  rest of the report is written to standard error.
- **A possible table's repair.** The rules for a repair hold here too. It's shrunk only if rounding
  alone would make it impossible, and the report then says by how much. With as many places as the
  table needs, every number is exactly yours.
- **There's always an answer.** The elimination and the searches end, and the command doesn't panic,
  apart from the limits below.

**Where the proofs stop**
- If you give `--places`, or keep nothing, nothing proves that a repair stays close to your table.
  To survive rounding, it may shrink beyond the "To pass" figure, so read its "Shrunk by" line.
  If some kept variables are combinations of each other, too few places can cost as much as 100%.
- Nothing proves that what's written to standard error arrives. If it's lost, you aren't told, and
  with `--repair-only` that includes the warning that a possible table was shrunk.
- They rest on these definitions, which are for a reader to judge: `is_semidefinite`
  (src/correlations.stet), `is_enough_for` (src/shrinking.stet), `written` for a number
  (src/decimals.stet), `is_in` for a list of names (src/requests.stet), and src/grids.stet for a
  well-formed table and its layout. That a semidefinite table can come from real data is a textbook
  fact, which isn't proved here.
- The layout is worked out from the text, and no proof says that it's the one you meant.
- They assume the claims of Stet's libraries for long integers, CSV and text, which are proved
  separately, and that library code with no claims returns. They also assume that parallel work has
  a plain loop's result.
- They say nothing about running out of time, memory or stack, as a huge `--places` would.

**Checked on every run**
- The elimination panics rather than work on numbers of more than 2^32 digits of 28 bits, beyond
  which its kernel isn't proved. That would take over 500 GB.
- A repair's text is read back and eliminated again. That's how one is chosen, and a text that fails
  is replaced by one that shrinks further.

**Only tested**
- The rank that's reported for a singular table, and the wording after "Possible:".
- That the weights are short and in lowest terms.
- That with nothing kept, an impossible table's repair shrinks by more than the least only if
  rounding would undo it.
- That your options are read as you gave them, that the file is the one you named, and that the
  table's places are the fewest that hold its numbers.
- How long `--suspects` and `--places` take. test/speed.py compares them with other runs. The
  scripts in slow/ do so for larger tables. Run those by hand, with the program's path in PROGRAM.
- Which options and lists of names are refused, the reason that's given for any refusal, and that it
  leaves standard output empty.
- That an impossible group is the first on the command line, and gets the same evidence as its own
  table would. That the suspects' percentages line up.
- The guesses in floating point, and which variables are rescaled. A wrong choice only costs time,
  or more shrinkage in a repair that keeps nothing.

The tests also check the definitions from outside. They compare verdicts with determinants, and
test/reference.py gives the built program random layouts, spellings and lists of names, and checks
what it prints against Python's fractions. A word in place of any set of numbers is tested to get a
small table refused, and not to pass for a name.

The claims are at the top of each function, and src/main.stet's tie them together. The reasons are
in src/proofs/, and in balanced.stet, determinants.stet and bareiss.stet, which aren't compiled.
