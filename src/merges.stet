// The provinces that were merged after registration, as --merge-province states them.
import system
import ./input
import ./province_names
import ./refusal { wrong_option }
import ./sheet { Sheet, are_distinct }

// Each old name has the new one that it goes into.
pub type Merges { new_names: Map<Text, Text> = Map() }

// Each option is an old name, an equals sign and a new name.
pub fn Merges.parse(options: [Text]) -> Merges {
  var merges = Merges {}
  for option in options {
    (old_name, new_name) = parse_names(option)
    if merges.new_names.has(old_name) {
      fail wrong_option("--merge-province was given twice for {old_name}")
    }

    merges.new_names[old_name] = new_name
  }

  for _, name in merges.new_names {
    if merges.new_names.has(name) {
      fail wrong_option("--merge-province has {name} as both an old name and a new one")
    }
  }

  merges
}

fn parse_names(option: Str) -> (Text, Text) {
  // An argument holds a byte that isn't UTF-8 as a character, which mustn't pass for a name.
  typed = system.raw_name_bytes(option)

  // The old name may have an equals sign in it.
  (before, some(after)) =
    typed.cut_last('=') else fail wrong_option("--merge-province {option}: expected OLD=NEW")
  (input.name(before, "old name"), input.name(after, "new name")) catch e {
    fail wrong_option("--merge-province {option}: {e.message}")
  }
}

fn Merges.name_after(self, province: Str) -> Text { @new_names.get(province) else province }

// Everyone from an old name's province is from the new name's, and everyone else stays.
spec fn Merges.names_in(self, sheet: Sheet) -> [Text] {
  sheet.provinces.map(name => if @new_names.has(name) { @new_names[name] } else { name })
}

pub fn Merges.apply(self, edit sheet: Sheet) {
  claim if succeeds { is_renamed(sheet, old sheet, @names_in(old sheet)) }

  if @new_names.is_empty() { return }
  for name, _ in @new_names {
    if not sheet.provinces.has(name) {
      fail wrong_option("--merge-province names {name}, but no candidate is from there")
    }
  }

  rename_provinces(edit sheet, sheet.provinces.map(province => @name_after(province)))
  province_names.refuse_two_spellings(sheet.provinces, sheet.blocks) catch e {
    fail wrong_option("after --merge-province, {e.message}")
  }
}

// It's the other sheet with province n called `names[n]`, and the same ids, scores and absences.
pub spec fn is_renamed(now: Sheet, was: Sheet, names: [Text]) -> Bool {
  column = now.subjects.size
  now.subjects == was.subjects
    and now.blocks.size == was.blocks.size
    and every at, block in now.blocks {
      before = was.blocks[at]
      block.size == before.size
        and identical(block.ids, before.ids)
        and every row in 0..block.size {
          now.provinces.get(block.score(column, row)) == names.get(before.score(column, row))
            and every subject in 0..column { block.agrees_with(before, subject, row, row) }
        }
    }
}

// Takes a name for each province. Those that are given the same name become one.
fn rename_provinces(edit sheet: Sheet, names: [Text]) {
  require names.size == sheet.provinces.size
  claim is_renamed(sheet, old sheet, names)

  (standing, numbers) = number_names(names)
  sheet.set_provinces(standing, numbers)
}

// Returns the names without their repeats, and where each name is among those.
fn number_names(names: [Text]) -> (List<Text>, List<u32>) {
  claim are_distinct(result.0) and result.1.size == names.size
  claim every at, number in result.1 { result.0.get(number) == names[at] }

  var known = Map<Text, u32>(), numbers = List<u32>()
  for name in names {
    invariant every each, number in known { known.keys().get(number) == each }

    numbers.push(known.get_or_insert(name, u32(known.size)))
  }

  (known.keys(), numbers)
}
