// Combinations that use the same subjects are worked on together, so that they can share a grid.
import ./combination { Combination }
import ./sheet { Sheet }

// The members are positions in the list of combinations.
pub data Family { subjects: List<Size>, members: List<Size> }

// Every member uses just the family's subjects.
pub fn Family.has_subjects_of(self, combinations: [Combination]) -> Bool {
  claim if result {
    every at in @members {
      at < combinations.size and combinations[at].total.has_just(@subjects)
    }
  }

  @members.all(at => {
    own = combinations[at].total.subjects()
    own.all(subject => @subjects.has(subject)) and @subjects.all(subject => own.has(subject))
  })
}

pub fn find_all(combinations: [Combination], sheet: Sheet) -> List<Family> {
  positions = List.filled_by(combinations.size, at => Size(at))
  groups = positions.group_by(at => combinations[at].total.subjects().sorted()).values()
  var families =
    groups.map(members => Family { subjects: combinations[members[0]].subjects(), members })

  // The longest jobs go first, so that the cores finish together, and so that the most memory is
  // needed while the fewest results are held.
  families.sort_by_int(family => {
    subjects = family.subjects
    sample = sheet.blocks.first_items(1).sum(block => block.who_sat(subjects).size)

    // This is only a rough guess at the work. Each subject multiplies a grid's cells, until there
    // are too many for one, so the cube lets the subjects outweigh the rest. It changes no result.
    -sample * family.members.size * subjects.size * subjects.size * subjects.size
  })

  families
}

// Takes a result for each member of each family, and puts them in the order of the combinations.
pub fn in_order<T: Owned>(families: [Family], take results: List<List<T>>, count: Size) -> List<T> {
  spec given = old results
  claim result.size == count
  claim every at, item in result { is_result_for(at, item, families, given) }

  var slots = List<T?>.filled_by(count, _ => none)
  for number, found in take results {
    invariant every at, slot in slots {
      if slot is some(item) { is_result_for(at, item, families, given) }
    }

    for position, result in take found { slots[families[number].members[position]] = result }
  }

  var ordered = List<T>()
  for done, slot in take slots {
    invariant ordered.size == done
      and every at, item in ordered { is_result_for(at, item, families, given) }

    ordered.push(slot else panic("every combination is in a family"))
  }

  ordered
}

pub spec fn is_result_for<T: Exact>(
  at: Int,
  item: T,
  families: [Family],
  results: [List<T>],
) -> Bool {
  any number in 0..min(families.size, results.size) {
    any position in 0..min(families[number].members.size, results[number].size) {
      families[number].members[position] == at and identical(results[number][position], item)
    }
  }
}
