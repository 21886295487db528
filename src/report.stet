// The wording of each part of the output.
import ./evidence { Evidence }
import ./repairs { Repair }
import ./shrinking { Shrinkage, percent }

pub fn possible(size: Size, rank: Size) -> Text {
  verdict = "Possible: real data can have these correlations.\n"
  if rank == size { return verdict }
  verdict
    + "The table is singular, with rank {rank} of {size}, "
    + "so some variables are exact combinations of others.\n"
}

pub fn impossible(names: [Text], found: Evidence) -> Text {
  require names.size == found.weights.size

  weights = found.weights.map(weight => weight.decimal())
  width = weights.map(weight => weight.size).max() else 0
  var text = "Impossible: no real data has these correlations.\n\n"
  text.add("Standardize these variables, multiply each by its weight, and add them up:\n")
  for i, weight in weights {
    if not found.weights[i].is_zero() { text.add("  {weight.pad_start(width)}  {names[i]}\n") }
  }

  text.add("The sum's variance would be exactly {found.variance}, which is below zero.\n")
  text
}

pub fn shrinkage(needed: Shrinkage) -> Text {
  require needed > 0

  "\nTo pass, every correlation has to shrink toward 0 by {percent(needed)}. "
    + "{percent(needed - 1)} isn't enough.\n"
}

// The table comes last, after a blank line, so that it's easy to cut out.
pub fn repair(found: Repair) -> Text {
  claim result.ends_with(found.csv)

  places = found.places.with_noun("place", "places")
  "Shrunk by {percent(found.shrinkage)} and rounded toward 0 at {places}, "
    + "this table passes exactly as printed:\n\n"
    + found.csv
}
