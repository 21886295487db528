// The wording of each part of the output. The claims spell out a rejection's whole text, so that
// nothing can be printed in place of what was proved. `Number.text` and `percent` are proved to
// write their numbers exactly.
import big { Integer }
import ./evidence { Evidence }
import ./repairs { Repair }
import ./requests { Request }
import ./shrinking { Shrinkage, percent }
import ./suspects { Suspect }

pub fn possible(size: Size, rank: Size) -> Text {
  claim result.starts_with("Possible: ")

  verdict = "Possible: real data can have these correlations.\n"
  if rank == size { return verdict }
  verdict
    + "The table is singular, with rank {rank} of {size}, "
    + "so some variables are exact combinations of others.\n"
}

const impossible_heading = "Impossible: no real data has these correlations.\n\n"
  + "Standardize these variables, multiply each by its weight, and add them up:\n"

pub fn impossible(names: [Text], found: Evidence) -> Text {
  require names.size == found.weights.size
  claim result
    == impossible_heading
      + weight_lines(names, found.weights, widest(found.weights), names.size)
      + "The sum's variance would be exactly "
      + found.variance.text()
      + ", which is below zero.\n"

  width = widest(found.weights)
  var text: Text = impossible_heading
  for i, weight in found.weights {
    invariant text == impossible_heading + weight_lines(names, found.weights, width, i)

    if not weight.is_zero() {
      text.add("  {weight.decimal().pad_start(width)}  {names[i]}\n")
    }
  }

  text.add("The sum's variance would be exactly {found.variance.text()}, which is below zero.\n")
  text
}

// A line for each of the first `count` variables whose weight isn't 0, with that weight and its
// name.
spec fn weight_lines(names: [Text], weights: [Integer], width: Int, count: Int) -> [u8] {
  require count <= names.size, count <= weights.size

  range_list(0, count).flat_map(i => {
    weight = weights[i].value()
    if weight == 0 {
      ""
    } else {
      "  " + signed_decimal(weight).pad_start(width, ' ') + "  " + names[i] + "\n"
    }
  })
}

fn widest(weights: [Integer]) -> Size { weights.map(weight => weight.decimal().size).max() else 0 }

pub fn shrinkage(request: Request, needed: Shrinkage) -> Text {
  require needed > 0
  claim result
    == what_has_to_shrink(request)
      + " to shrink toward 0 by "
      + percent(needed)
      + ". "
      + percent(needed - 1)
      + " isn't enough.\n"

  "{what_has_to_shrink(request)} to shrink toward 0 by {percent(needed)}. "
    + "{percent(needed - 1)} isn't enough.\n"
}

fn what_has_to_shrink(request: Request) -> Text {
  spec size = request.kept.size()
  claim result
    == if request.has_lists {
      "\nTo pass with "
        + signed_decimal(request.kept.count())
        + " of "
        + signed_decimal(size * (size - 1) / 2)
        + " correlations kept, the rest have"
    } else {
      "\nTo pass, every correlation has".bytes
    }

  if not request.has_lists { return "\nTo pass, every correlation has" }
  kept = request.kept
  pairs = i128(kept.size()) * (kept.size() - 1) / 2
  "\nTo pass with {kept.count()} of {pairs} correlations kept, the rest have"
}

pub const no_repair = "\nThese correlations are all kept, so no repair can pass.\n"

// Why a possible table was shrunk.
pub const spoiled_by_rounding = "\nRounding alone would make it impossible.\n"

// The repair's table comes next, after this heading's blank line.
pub fn repair_heading(found: Repair) -> Text {
  claim result
    == "Shrunk by "
      + percent(found.shrinkage)
      + " and rounded toward 0 at "
      + decimal_with_commas(found.places)
      + (if found.places == 1 { " place" } else { " places" })
      + ", this table passes exactly as printed:\n\n"

  places = found.places.with_noun("place", "places")
  "Shrunk by {percent(found.shrinkage)} and rounded toward 0 at {places}, "
    + "this table passes exactly as printed:\n\n"
}

const no_suspects = "\nDoubting one variable isn't enough, whichever it is.\n"
const suspects_heading = "\nDoubting any one of these would do, if its correlations shrink by:\n"

pub fn suspect_list(names: [Text], found: [Suspect]) -> Text {
  require every suspect in found { suspect.variable < names.size }
  claim result
    == if found.size == 0 {
      no_suspects.bytes
    } else {
      suspects_heading
        + found.flat_map(suspect => suspect_line(names, suspect, widest_percent(found)).bytes)
    }

  if found.is_empty() { return no_suspects }
  width = widest_percent(found)
  var text: Text = suspects_heading
  for suspect in found { text.add(suspect_line(names, suspect, width)) }
  text
}

fn suspect_line(names: [Text], suspect: Suspect, width: Size) -> Text {
  require suspect.variable < names.size
  claim result
    == "  " + percent(suspect.needed).pad_start(width, ' ') + "  " + names[suspect.variable] + "\n"

  "  {percent(suspect.needed).pad_start(width)}  {names[suspect.variable]}\n"
}

fn widest_percent(found: [Suspect]) -> Size {
  found.map(suspect => percent(suspect.needed).size).max() else 0
}
