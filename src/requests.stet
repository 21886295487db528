// Works out what the lists of names on the command line ask a repair to keep.
import csv
import ./keeping { Kept }

// What a repair has to keep, and whether the suspects are wanted in its place. With no lists of
// names, nothing is kept. Lists may keep nothing too, but the report then counts what they kept.
pub data Request { kept: Kept, has_lists: Bool, wants_suspects: Bool }

// Why the lists of names can't be used.
pub data BadNames { reason: Text }

pub BadNames is Shown {
  fn text(self) -> Text { @reason }
}

// Each list is a group. They're numbered in the order that they were given.
pub fn keep(lists: [Text], names: [Text]) -> Kept {
  claim if succeeds { keeps_within(result, lists, names) }

  groups = lists.map(list => split(list))
  lone = groups.filter(group => group.size == 1)
  refuse_if_any(
    lone.map(group => "--keep needs another name beside \"{group[0]}\"") + faults_in(groups, names)
  )

  Kept {
    group_of: List.filled_by(names.size, i => {
      groups.find_where(group => group.has(names[i])) else groups.size + i
    }),
  }
}

// The variables that aren't in any of the lists are one group.
pub fn doubt(lists: [Text], names: [Text]) -> Kept {
  claim if succeeds { keeps_all_but(result, lists, names) }

  doubted = lists.map(list => split(list))
  refuse_if_any(faults_in(doubted, names))
  Kept.all_but(names.size, i => doubted.any(list => list.has(names[i])))
}

// Whether a correlation is kept just if one of the lists has both its variables.
pub spec fn keeps_within(kept: Kept, lists: [Text], names: [Text]) -> Bool {
  kept.size() == names.size and every i in 0..names.size {
    every j in 0..names.size {
      kept.has(i, j)
        == (i == j or any list in lists { is_in(list, names[i]) and is_in(list, names[j]) })
    }
  }
}

// Whether a correlation is kept just if none of the lists has either of its variables.
pub spec fn keeps_all_but(kept: Kept, lists: [Text], names: [Text]) -> Bool {
  kept.size() == names.size and every i in 0..names.size {
    every j in 0..names.size {
      kept.has(i, j)
        == (i == j or not any list in lists { is_in(list, names[i]) or is_in(list, names[j]) })
    }
  }
}

// Whether the name is a cell of the list, once that's trimmed.
pub spec fn is_in(list: [u8], name: [u8]) -> Bool {
  rows = csv.table_of(csv.without_bom(list, true), ',')
  rows.size == 1 and any cell in rows[0] { cell.trim() == name }
}

fn split(list: Str) -> List<Text> {
  claim if succeeds {
    every name: Text { result.has(name) == is_in(list, name) }
  }

  rows = csv.rows(list, ',') catch e {
    fail BadNames { reason: "the list '{list}' can't be read: {e.kind.message()}" }
  }

  [row] = rows else fail BadNames { reason: "the list '{list}' has to be one row of names" }
  cells: List<Text> = row.map(cell => "{cell.trim()}")
  if cells.has("") {
    fail BadNames { reason: "the list '{list}' has a blank name" }
  }

  cells
}

// A reason for each name that's unknown, or is given twice.
fn faults_in(lists: [List<Text>], names: [Text]) -> List<Text> {
  claim if result.is_empty() {
    every name in names { is_in_one_at_most(lists, name) }
  }

  given = lists.flat_map(list => list)
  unknown = given.filter(name => not names.has(name))
  repeated = names.filter(name => given.count(other => other == name) > 1)
  prove every name in names { repeated.has(name) or is_in_one_at_most(lists, name) } by {
    counted_in_each(lists, name)
  }

  unknown.map(name => "no variable is named \"{name}\"")
    + repeated.map(name => "\"{name}\" is given more than once")
}

spec fn is_in_one_at_most(lists: [List<Text>], name: Text) -> Bool {
  every a in 0..lists.size {
    every b in 0..a { not (lists[a].has(name) and lists[b].has(name)) }
  }
}

proof fn counted_in_each(lists: [List<Text>], name: Text) {
  spec count = lists.flat_map(list => list).count(other => other == name)

  claim count > 0 or every list in lists { not list.has(name) }
  claim count > 1 or is_in_one_at_most(lists, name)

  if lists.size > 0 { counted_in_each(lists[..lists.size - 1], name) }
}

fn refuse_if_any(reasons: [Text]) {
  if not reasons.is_empty() { fail BadNames { reason: reasons.join("; ") } }
}
