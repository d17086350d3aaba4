// The provinces that were merged after registration, as --merge-province states them.
import system
import ./input
import ./province_names
import ./sheet { Sheet }

// Something that's wrong with a --merge-province.
pub data BadMerge { message: Text }

// Each old name has the new one that it goes into.
pub type Merges { new_names: Map<Text, Text> = Map() }

// Each option is an old name, an equals sign and a new name.
pub fn Merges.parse(options: [Text]) -> Merges {
  var merges = Merges {}
  for option in options {
    (old_name, new_name) = parse_names(option)
    if merges.new_names.has(old_name) {
      fail BadMerge { message: "--merge-province was given twice for {old_name}" }
    }

    merges.new_names[old_name] = new_name
  }

  for _, name in merges.new_names {
    if merges.new_names.has(name) {
      fail BadMerge { message: "--merge-province has {name} as both an old name and a new one" }
    }
  }

  merges
}

fn parse_names(option: Str) -> (Text, Text) {
  // An argument holds a byte that isn't UTF-8 as a character, which mustn't pass for a name.
  typed = system.raw_name_bytes(option)

  // The old name may have an equals sign in it.
  (before, some(after)) = typed.cut_last('=')
    else fail BadMerge { message: "--merge-province {option}: expected OLD=NEW" }
  (input.name(before, "old name", 0), input.name(after, "new name", 0)) catch e {
    fail BadMerge { message: "--merge-province {option}: {e.message}" }
  }
}

fn Merges.name_after(self, province: Str) -> Text { @new_names.get(province) else province }

// Everyone from an old name's province is from the new name's, and everyone else stays.
spec fn Merges.names_in(self, sheet: Sheet) -> [Text] {
  sheet.provinces.map(name => if @new_names.has(name) { @new_names[name] } else { name })
}

pub fn Merges.apply(self, edit sheet: Sheet) {
  claim if succeeds { sheet.is_renamed(old sheet, @names_in(old sheet)) }

  if @new_names.is_empty() { return }
  for name, _ in @new_names {
    if not sheet.provinces.has(name) {
      fail BadMerge { message: "--merge-province names {name}, but no candidate is from there" }
    }
  }

  sheet.rename_provinces(sheet.provinces.map(province => @name_after(province)))
  province_names.refuse_two_spellings(sheet.provinces, sheet.blocks) catch e {
    fail BadMerge { message: "after --merge-province, {e.message}" }
  }
}
