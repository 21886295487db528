// Works out what the lists of names on the command line ask a repair to keep.
import csv
import ./keeping { Kept }

// What's wanted if the table turns out to be impossible.
pub type Request = shrink_all | keep(Kept) | suspects

// Why the lists of names can't be used.
pub data BadNames { reason: Text }

pub BadNames is Shown {
  fn text(self) -> Text { @reason }
}

// Each list is a group. They're numbered in the order that they were given.
pub fn keep(lists: [Text], names: [Text]) -> Kept {
  claim if succeeds {
    result.size() == names.size and every i in 0..names.size {
      every j in 0..names.size {
        result.has(i, j)
          == (i == j or any list in lists { is_in(list, names[i]) and is_in(list, names[j]) })
      }
    }
  }

  groups = lists.map(list => split(list))
  lone = groups.filter(group => group.size == 1)
  refuse_if_any(
    lone.map(group => "--keep needs another name beside \"{group[0]}\"") + faults_in(groups, names)
  )

  Kept {
    group_of: List.filled_by(names.size, i => {
      groups.find_where(group => group.has(names[i])) else groups.size + i
    }),
  }
}

// The variables that aren't in any of the lists are one group.
pub fn doubt(lists: [Text], names: [Text]) -> Kept {
  claim if succeeds {
    result.size() == names.size and every i in 0..names.size {
      every j in 0..names.size {
        result.has(i, j)
          == (i == j or not any list in lists { is_in(list, names[i]) or is_in(list, names[j]) })
      }
    }
  }

  doubted = lists.map(list => split(list))
  refuse_if_any(faults_in(doubted, names))
  Kept.all_but(names.size, i => doubted.any(list => list.has(names[i])))
}

// Whether the name is a cell of the list, once that's trimmed.
pub spec fn is_in(list: [u8], name: [u8]) -> Bool {
  rows = csv.table_of(csv.without_bom(list, true), ',')
  rows.size == 1 and any cell in rows[0] { cell.trim() == name }
}

fn split(list: Str) -> List<Text> {
  claim if succeeds {
    every name: Text { result.has(name) == is_in(list, name) }
  }

  rows = csv.rows(list, ',') catch e {
    fail BadNames { reason: "the list '{list}' can't be read: {e.kind.message()}" }
  }

  [row] = rows else fail BadNames { reason: "the list '{list}' has to be one row of names" }
  cells: List<Text> = row.map(cell => "{cell.trim()}")
  if cells.has("") {
    fail BadNames { reason: "the list '{list}' has a blank name" }
  }

  cells
}

// A reason for each name that's unknown, or is given twice.
fn faults_in(lists: [List<Text>], names: [Text]) -> List<Text> {
  given = lists.flat_map(list => list)
  unknown = given.filter(name => not names.has(name))
  repeated = names.filter(name => given.count(other => other == name) > 1)
  unknown.map(name => "no variable is named \"{name}\"")
    + repeated.map(name => "\"{name}\" is given more than once")
}

fn refuse_if_any(reasons: [Text]) {
  if not reasons.is_empty() { fail BadNames { reason: reasons.join("; ") } }
}
