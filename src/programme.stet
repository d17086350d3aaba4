// The programmes that admit candidates, which are read from CSV lines such as:
//
//     Teaching,D01,120,18.5,Hue
import ./combination { Combination }
import ./input { Mistake }
import ./numbers { Thousandths }
import ./sheet { Sheet }
import ./top_marks { Mark }

pub data Programme {
  name: Str,
  combination: read Combination,
  // A number that's too large for a Size is held as the largest, which no exam could fill either.
  places: Size,
  // The number in full, for the results.
  places_text: Str,
  floor: Thousandths?,
  province: Size?,
}

// Someone could reach its floor, with no score above a top mark.
pub spec fn Programme.is_within_reach(self, marks: [Mark]) -> Bool {
  floor = @floor else return true
  top_marks.can_reach(floor * 1000, @combination.total, marks)
}

pub fn parse_all(
  text: [u8],
  sheet: Sheet,
  combinations: [Combination],
  marks: [Mark],
) -> List<Programme> {
  from text, combinations
  claim if succeeds {
    every programme in result { programme.is_within_reach(marks) }
  }

  known = Known {
    combinations: positions(combinations.map(combination => combination.name)),
    provinces: positions(sheet.provinces.map(province => province[..])),
  }

  var programmes = List<Programme>(), names = Set<Str>()
  for (line, row) in input.lines_under("programme,combination,places,floor,province", text) {
    programme = Programme.parse(row, combinations, known) catch e { fail e.on_line(line) }
    if not names.add(programme.name) {
      fail Mistake { line, message: "programme {programme.name} is listed twice" }
    }

    programme.refuse_floor_out_of_reach(marks) catch e { fail e.on_line(line) }
    programmes.push(programme)
  }

  programmes
}

fn Programme.refuse_floor_out_of_reach(self, marks: [Mark]) {
  claim succeeds == @is_within_reach(marks)

  floor = @floor else return
  if top_marks.top_total(@combination.total, marks) is some(top)
      and Int(floor) * numbers.one > top {
    fail Mistake {
      message: "programme {@name} has a floor of {numbers.score_text(floor)}, "
        + "but the top marks only add up to {numbers.total_text(top)}",
    }
  }
}

// The position of each name that a programme may give.
data Known { combinations: Map<Str, Size>, provinces: Map<Str, Size> }

fn positions(names: [Str]) -> Map<Str, Size> {
  Map.of_pairs(List.filled_by(names.size, at => (names[at], Size(at))))
}

fn Programme.parse(row: [u8], combinations: [Combination], known: Known) -> Programme {
  from row, combinations

  [name_field, combination_field, places_field, floor_field, province_field] = input.fields<5>(row)

  name = input.name(name_field, "programme's name")
  if name.has(';') {
    fail Mistake { message: "the programme's name has a semicolon in it" }
  }

  combination_name = input.name(combination_field, "combination")
  combination = known.combinations.get(combination_name)
    else fail Mistake { message: "there's no combination {combination_name}" }

  (some(places), some(digits)) = (places_field.parse_size_clamped(), places_field.utf8())
    else fail Mistake { message: "the places have to be a whole number, 0 or more" }

  Programme {
    name,
    combination: combinations[combination],
    places,
    places_text: if places == 0 { "0" } else { digits.trim_start_chars("0") },
    floor: parse_floor(floor_field),
    province: parse_province(province_field, known),
  }
}

fn parse_floor(field: [u8]) -> Thousandths? {
  if field.is_empty() { return none }
  floor = numbers.parse(field)
    else fail Mistake { message: "the floor has to be empty, or {numbers.description}" }
  floor
}

fn parse_province(field: [u8], known: Known) -> Size? {
  if field.is_empty() { return none }
  name = input.name(field, "province")
  province = known.provinces.get(name)
    else fail Mistake { message: "no candidate is from the province {name}" }
  province
}
