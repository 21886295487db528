# corrcheck

Decides exactly whether a table of correlations is possible, which is to say positive semidefinite.
If it isn't, you get whole-number weights whose variance would be negative, how far the
correlations have to shrink, and a repaired table.

Build it with `stet build -o tmp/corrcheck`, and run `tmp/corrcheck [--places N] [FILE]`. With no
file, it reads standard input.

    $ printf 'stocks,1\nbonds,0.9,1\ngold,0.8,-0.7,1\n' > markets.csv
    $ tmp/corrcheck markets.csv
    Impossible: no real data has these correlations.

    Standardize these variables, multiply each by its weight, and add them up:
       1  stocks
      -1  bonds
      -1  gold
    The sum's variance would be exactly -1.8, which is below zero.

    To pass, every correlation has to shrink toward 0 by 37.61%. 37.60% isn't enough.
    Shrunk by 37.61% and rounded toward 0 at 4 places, this table passes exactly as printed:

    ,stocks,bonds,gold
    stocks,1.0000,0.5615,0.4991
    bonds,0.5615,1.0000,-0.4367
    gold,0.4991,-0.4367,1.0000

`--places` sets the repair's decimal places. By default it has as many as the table needs, and at
least 4. To keep just the repair, cut from the line that begins with a comma:

    $ tmp/corrcheck --places 2 markets.csv | sed -n '/^,/,$p' > repaired.csv
    $ tmp/corrcheck repaired.csv
    Possible: real data can have these correlations.

It exits with 0 if the table is possible, 1 if it's impossible, 2 if it can't be read, and 3 if the
output was lost.

## Input
- Cells are separated by commas, semicolons, tabs or spaces, and may be quoted as in CSV.
- Give the whole square or either triangle. The diagonal has to be exactly 1, and a correlation
  that's given twice has to be the same. An upper triangle needs blank cells, so spaces won't do.
- Names may run along the top, down the side, or both. Without any, they're x1, x2 and so on.
- Numbers are decimals of any length, such as `-.25` or `2.5e-01`, with an exponent from -9999 to
  9999.

## How it works
The decimals become integers, and Bareiss's elimination removes one variable at a time from one
triangle, dividing each step by the pivot before it (src/elimination.stet). Sixteen entries are
worked on at once, on all cores (src/triangles.stet, src/blocks.stet). Floating point only guesses
the shrinkage, and every answer is confirmed in integers.

Time grows with the fifth power of the variables, and the square of the places. On four cores with
AVX-512:

| Variables | Places | Accepting | Rejecting, with a repair |
|-:|-:|-:|-:|
| 200 | 4 | 0.1 s | 0.5 s |
| 500 | 2 | 1.5 s | 13 s |
| 1,000 | 2 | 31 s, in 280 MB | not timed (700 variables take 64 s) |

## What's proved, checked and tested
**Proved**
- The variance that's worked out for some weights is exactly the one that the table implies.
- Shrinking a table multiplies each correlation by exactly the stated factor.
- Shrinking and rounding one correlation for a repair rounds toward 0, and never strengthens it or
  reverses its sign. Putting those numbers into the printed table is only tested.

**Checked on every run,** with a proof that the functions that give these answers can't skip it
- A rejection's weights have a negative variance. This doesn't rely on the elimination.
- The shrinkage passes, and 0.01% less fails. 100% isn't tried, since it leaves no correlations.
- A repair's text is read back, and passes the elimination.

**Only tested**
- The elimination itself, and so that a table that passes is really possible, and that a possible
  one passes. It's compared with determinants, with a plain version entry by entry, and with
  Python's fractions (test/reference.py), including on singular tables and their near misses.
- Reading and printing numbers and tables.
