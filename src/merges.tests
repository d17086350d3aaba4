import random
import ./plain { Exam }
import ./samples
import ./scores_file
import ./sheet { candidates_of }

const scores = "id,province,math\n001,Hanoi,9\n002,Ha Tay,8\n003,Huế,7\n"

// Returns what four provinces are called after the merges, or else why those are refused.
fn names_after(options: Str) -> Text {
  merges = Merges.parse(options.split('|').map(option => "{option}")) catch e { return e.message }
  ["A", "B", "C", "x=y"].map(province => merges.name_after(province)).join("|")
}

test names_after {
  "A=B"            => "B|B|C|x=y"
  "A=New|C=New"    => "New|B|New|x=y"
  " A = Hà  Nội\t" => "Hà  Nội|B|C|x=y"
  "x=y=C"          => "A|B|C|C"
  "A=a|B=a"        => "a|a|C|x=y"
  "A"              => "--merge-province A: expected OLD=NEW"
  " =B"            => "--merge-province  =B: the old name is missing"
  "A=B="           => "--merge-province A=B=: the new name is missing"
  "A=B|A=C"        => "--merge-province was given twice for A"
  "A=B|C=B| A =B"  => "--merge-province was given twice for A"
  "A=B|B=C"        => "--merge-province has B as both an old name and a new one"
  "B=C|A=B"        => "--merge-province has B as both an old name and a new one"
  "A=B|B=A"        => "--merge-province has B as both an old name and a new one"
  "A = A"          => "--merge-province has A as both an old name and a new one"
}

test "neither name can hold what CSV would have to quote" {
  name = "x{each(",", "\"", "\n", "\t", "\u{1b}", "\u{7f}")}y"
  (option, which) = each(("{name}=B", "old"), ("A={name}", "new"))
  expect names_after(option)
    == "--merge-province {option}: "
      + "the {which} name has a quote, a comma or a control character in it"
}

test "a name that was typed in another encoding is refused" {
  option = system.decode_file_name(concat(["Hue=Hu", [0xea]]))
  expect names_after(option) == "--merge-province {option}: the new name isn't UTF-8"
}

// Returns the provinces that stand after the merges, or else why those are refused.
fn provinces_after(options: Str) -> Text {
  var sheet = scores_file.parse(scores)
  Merges.parse(options.split('|').map(option => "{option}")).apply(edit sheet) catch e {
    return e.message
  }

  sheet.provinces.sorted().join("|")
}

test provinces_after {
  "Ha Tay=Hanoi"                 => "Hanoi|Huế"
  "Ha Tay=North|Hanoi=North"     => "Huế|North"
  "Huế=All|Hanoi=All|Ha Tay=All" => "All"
  "Ha Tay=Hanoi|Vinh=Hanoi"      => "--merge-province names Vinh, but no candidate is from there"
  "ha tay=Hanoi"                 => "--merge-province names ha tay, but no candidate is from there"
}

test "a new name can't be another spelling of a province that stays" {
  name = each("hanoi", "Ha Noi", "Hanoi\u{a0}", "Ha\u{200b}noi")
  expect provinces_after("Ha Tay={name}")
    == "after --merge-province, one province is spelled "
      + "\"Hanoi\" for candidate 001, and \"{name}\" for candidate 002"
}

test "a merge can't leave names that differ only in case, or in how their accents were typed" {
  expect provinces_after("Hanoi=North|Ha Tay=NORTH").contains("one province is spelled")
  expect provinces_after("Ha Tay=Hue\u{302}\u{301}").contains("one province is spelled")
}

test "a province can be respelled, and accents still tell two apart" {
  expect provinces_after("Hanoi=Ha Noi|Ha Tay=Ha Noi") == "Ha Noi|Huế"
  expect provinces_after("Ha Tay=Hue") == "Hanoi|Hue|Huế"
}

test "after merges, a sheet holds what the plain version does, and lists each province once" (
  seed: Int,
  size: u8,
  piece_bytes: u16,
) {
  files = samples.files(seed, Int(size) * 2)
  var sheet = scores_file.parse(files.scores, piece_bytes % 4000), exam = Exam.parse(files.scores)
  var rng = random.new(seed)
  drawn = samples.merges(edit rng, exam)
  Merges.parse(drawn.map(merge => "{merge.0}={merge.1}")).apply(edit sheet)
  exam.merge(drawn)
  expect candidates_of(sheet) == exam.candidates
  expect sheet.provinces.sorted()
    == Set.of(exam.candidates.map(candidate => candidate.province)).keys().sorted()
}

test "a merge may leave more provinces than there are codes, or just few enough" {
  text = "id,province,math\n" + List.filled_by(900, at => "{at},P{at % 300},{at}\n").join("")
  (left, first) = (each(1, 253, 254, 255, 256, 299), each(0, 1))
  drawn = List.filled_by(300 - left, at => ("P{first + at}", "P{(first + 299) % 300}"))
  var sheet = scores_file.parse(text, each(500, text.size)), exam = Exam.parse(text)
  Merges.parse(drawn.map(merge => "{merge.0}={merge.1}")).apply(edit sheet)
  exam.merge(drawn)
  expect candidates_of(sheet) == exam.candidates and sheet.provinces.size == left
  expect sheet.blocks.all(block => block.provinces_are_below(left))
}
