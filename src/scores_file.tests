import random { Rng }
import system { FakeDisk }
import ./numbers
import ./plain { Candidate, Exam }
import ./samples
import ./sheet { candidates_of, column_of, ids_of }

with Fs, Disk, FileInfo, FileControl = FakeDisk.new()

// Returns the mistake in a file, after its line number.
fn mistake_in(text: [u8], piece_bytes: Size = 100) -> Text {
  _ = parse(text, piece_bytes) catch e { return input.numbered(e) }
  "none"
}

test "a file is read the same way however it's divided among threads" {
  text = "id,province,math,art\n07,Huế,7.5,\n7,Hà Nội,0,10\n8,Huế,,\n9,Cà Mau,1.125,2\n"
  sheet = parse(text, each(0..80))
  expect sheet.subjects == ["math", "art"] and ids_of(sheet) == ["07", "7", "8", "9"]
  expect sheet.provinces.sorted() == ["Cà Mau", "Huế", "Hà Nội"]
  expect candidates_of(sheet).map(candidate => candidate.province)
    == ["Huế", "Hà Nội", "Huế", "Cà Mau"]
  expect column_of(sheet, 0) == [7500, 0, none, 1125]
    and column_of(sheet, 1) == [none, 10_000, none, 2000]
  expect sheet.spreads.map(spread => spread.highest) == [7500, 10_000]
}

test "a byte-order mark, CR LF, spaces and blank lines are accepted" {
  sheet = parse("\u{feff}id, province, math\r\n a , north , 1 \r\n\r\nb,north, \r\nc,north,2\n ")
  expect ids_of(sheet) == ["a", "b", "c"] and sheet.provinces == ["north"]
  expect column_of(sheet, 0) == [1000, none, 2000]
}

expect parse("id,province,math\n").size == 0

test mistake_in {
  ""                                 => "1: expected the header id,province and then the subjects"
  "id,province\n"                    => "1: expected the header id,province and then the subjects"
  "province,id,math\n"               => "1: expected the header id,province and then the subjects"
  "id,province,math,math\n"          => "1: subject math is listed twice"
  "id,province,math,\n"              => "1: the subject is missing"
  "id,province,math\na,n\n"          => "2: expected 3 fields, but found 2"
  "id,province,math\na,n,7,5\n"      => "2: expected 3 fields, but found 4"
  "id,province,math\n,n,1\n"         => "2: the id is missing"
  "id,province,math\na,,1\n"         => "2: the province is missing"
  "id,province,math\na,\"n\",1\n"    => "2: the province has a quote, a comma or a control character in it"
  "id,province,math\na,n,-1\n"       => "2: the score for math has to be empty, or {numbers.description}"
  "id,province,math\na,n,1\na,s,2\n" => "0: candidate a is listed twice"
}

expect mistake_in(concat(["id,province,math\n", [0xff], ",n,1\n"])) == "2: the id isn't UTF-8"

test "the first bad line is reported, whichever thread finds it" {
  text = "id,province,math\na,n,1\n\nb,n,2\nc,n\nd,n,3\ne\n"
  expect mistake_in(text, each(0..30)) == "5: expected 3 fields, but found 2"
}

const damage: [u8] = [',', '\n', '\r', ' ', '"', '.', '0', '3', 'x', 0, 0x7f, 0xff]

test "a damaged file is read or refused as the plain version does it" (
  seed: Int,
  size: u8,
  piece_bytes: u16,
  changes: [(u16, u8); 2],
) {
  var text = samples.files(seed, size % 64 + 1).scores.into_bytes()
  body = text.find_or_end('\n') + 1
  for (at, pick) in changes {
    text[body + at % (text.size - body)] = damage[pick % damage.size]
  }

  exam = Exam.parse(text) catch e {
    expect mistake_in(text, piece_bytes % 1000) == input.numbered(e)
    return
  }

  expect candidates_of(parse(text, piece_bytes % 1000)) == exam.candidates
}

// Draws some scores, and adds a line anywhere below their header. Returns those, and its number.
fn with_line(added: Str, seed: Int, size: u8) -> (Text, Int) {
  scores = samples.files(seed, size).scores
  var lines = scores.split('\n').list(), rng = random.new(seed)
  at = 1 + rng.below(lines.size - 1)
  lines.insert(at, added)
  (lines.join("\n"), at + 1)
}

test "a header is refused on any later line, whatever follows its province" (
  seed: Int,
  size: u8,
  piece_bytes: u16,
) {
  start = each("id,province", " id\t, province ")
  rest = each(",101,102,0,1,2", ",,,,,\r", ",math,art,music,sport,latin", ",1", ",1,2,3,4,5,6", "")
  (text, line) = with_line(start + rest, seed, size % 64)
  expect mistake_in(text, piece_bytes % 1000) == "{line}: the header is repeated"
}

test "a line that's only like a header is a candidate's" (seed: Int, size: u8, piece_bytes: u16) {
  start = each("id,Hue", "x,province", "province,id", "ID,province", "id,Province", "id,provinces")
  (text, _) = with_line("{start},1,2,3,4,5", seed, size % 64)
  expect candidates_of(parse(text, piece_bytes % 1000)) == Exam.parse(text).candidates
}

test "of several repeated ids, the one that's repeated first is reported" (ids: List<u8>) {
  text = "id,province,math\n" + ids.map(id => "{id % 32},n,1\n").join("")
  _ = Exam.parse(text) catch e {
    expect mistake_in(text, 10) == input.numbered(e)
    return
  }

  expect mistake_in(text, 10) == "none"
}

test "an id that only looks like the next number is kept as it is" {
  width = each(1, 7, 8, 9, 16, 17)
  next = 5.zero_pad(width)
  odd_one =
    each("{next}0", "1{next[1..]}", "{next[1..]}:", "{next} ", "{next[1..]}6", "x{next[1..]}")
  ids = List.filled_by(9, at => if at == 5 { copy odd_one } else { at.zero_pad(width) })
  text = "id,province,math\n" + ids.map(id => "{id},north,1.25\n").join("")
  exam = Exam.parse(text) catch e {
    expect mistake_in(text, 1000) == input.numbered(e)
    return
  }

  expect candidates_of(parse(text)) == exam.candidates
}

test "the sample may have more provinces than there are codes" {
  text = "id,province,math\n" + List.filled_by(12_000, at => "{at},P{at % 300},1\n").join("")
  expect candidates_of(parse(text, text.size)) == Exam.parse(text).candidates
}

// Each row has the ways to type one piece of a name. No two rows are the same piece.
const ways_to_type: List<List<Text>> = [
  ["e", "E"],
  ["\u{ea}", "\u{ca}", "e\u{302}", "E\u{302}"],
  ["\u{1ebf}", "\u{1ebe}", "\u{ea}\u{301}", "E\u{302}\u{301}", "e \u{302}\u{341}"],
  ["\u{1ec7}", "\u{1ec6}", "\u{1eb9}\u{302}", "e\u{302}\u{323}", "E\u{323}\u{302}"],
  ["d", "D"],
  ["đ", "Đ"],
  ["σ", "ς", "Σ"],
  ["ß", "ss", "SS", "s s"],
  ["-"],
  ["2"],
  ["²"],
]

// Unicode's white space, apart from the control characters, and then the spaces that have no width.
const spaces = " \u{a0}\u{1680}\u{2000}\u{2001}\u{2002}\u{2003}\u{2004}\u{2005}\u{2006}"
  + "\u{2007}\u{2008}\u{2009}\u{200a}\u{2028}\u{2029}\u{202f}\u{205f}\u{3000}"
  + "\u{180e}\u{200b}\u{2060}\u{feff}"

// Types the name of a province, which has a piece for each digit of its number.
fn spell(edit rng: Rng, province: Size) -> Text {
  var name = ""
  for digit in province.to_radix(ways_to_type.size, 1).bytes {
    ways = ways_to_type[digit.to_digit(ways_to_type.size) else panic("it's a digit")]
    name.add(ways[rng.below(ways.size)])
    while rng.chance(0.2) { name.push_char(rng.choice(spaces.char_list()) else ' ') }
  }

  if rng.chance(0.1) { "\u{a0}{name}" } else { name.trim() }
}

test "scores are refused just if a province is typed in two ways, and the first two are named" (
  seed: Int,
  size: u8,
  piece_bytes: u16,
) {
  var rng = random.new(seed)
  (count, chance_retyped) = each((3, 0.2), (40, 0.0), (40, 0.02), (1000, 0.05))
  usual = List.filled_by(count, province => spell(edit rng, province))

  var text = "id,province,math\n", firsts = Map<Int, (Text, Int)>(), expected = "none"
  for id in 0..Int(size) * 4 {
    province = rng.below(count)
    field = if rng.chance(chance_retyped) { spell(edit rng, province) } else { usual[province] }
    text.add("{id},{field},1\n")
    name = field.trim()
    (first_name, first_id) = firsts.get_or_insert(province, (name, id))
    if expected == "none" and name != first_name {
      expected = "0: one province is spelled \"{first_name}\" for candidate {first_id}, "
        + "and \"{name}\" for candidate {id}"
    }
  }

  expect mistake_in(text, piece_bytes % 4000) == expected
}

test "an id that's repeated with any white space around it is refused" (
  seed: Int,
  size: u8,
  piece_bytes: u16,
) {
  count = size % 32 + 1
  exam = Exam.parse(samples.files(seed, count).scores)
  id = exam.candidates[seed.floor_mod(count)].id
  space = each("{spaces}\t\r\u{b}\u{c}\u{85}".char_list())
  (text, _) = with_line(each("{space}{id}", "{id}{space}") + ",P0,1,2,3,4,5", seed, count)
  expect mistake_in(text, piece_bytes % 1000) != "none"
}

test "an id may hold the ordinary space and no other, even if it repeats nobody's" {
  space = each("{spaces}\u{85}".char_list())
  id = each("{space}x", "x{space}y", "số{space}")
  (text, line) = with_line("{id},P0,1,2,3,4,5", 1, 20)
  found = mistake_in(text, each(0, 100, text.size))
  expect if space == ' ' { found == "none" } else { found.starts_with("{line}: the id has ") }
}

fn candidates_in_pieces(text: Str, piece_bytes: Size) -> List<Candidate>? {
  io.save("scores", text)
  candidates_of(try read_in_pieces("scores", piece_bytes))
}

test "every line is read once, wherever the pieces are cut" {
  text =
    "\u{feff}id,province,math\r\na,n,1\n\nb,s,\n{"c".repeat(1500)},n,2.5\nd,n,3\n{each("", " ")}"
  expect candidates_in_pieces(text, each(1, 2, 3, 5, 6, 7, 8, 12, 13, 700, 1512))
    == candidates_of(parse(text))
}

test "a file in pieces is the same as when it's read whole" (seed: Int, size: u8, cut: u16) {
  text = samples.files(seed, size).scores
  expect candidates_in_pieces(text, max(cut % text.size, 8)) == candidates_of(parse(text))
}

test "a file with a mistake is left to be read whole" {
  text = each("id,province\na,n\n", "id,province,math\na,n,x\n", "id,province,math\na,n,1\na,n,2\n")
  expect candidates_in_pieces(text, 4) is none
  expect read_in_pieces("lost", 4) is none
}

test "a byte-order mark is only skipped at the start of the file, and not of a piece" {
  text = "\u{feff}id,province,math\na,n,1\n\u{feff}b,n,2\n"
  expect candidates_in_pieces(text, each(1..text.size)) is none
}

test "a file that was cut short is left to be read whole, wherever its pieces end" {
  text = each("id,province,mathematics", "id,province,math\na,n,1\nb,n,2{each("", " ", "\r")}")
  expect candidates_in_pieces(text, each(1..text.size)) is none
}

test "a file that was emptied just before it was opened has changed" {
  io.save("scores", "")
  file = io.open("scores")
  expect (candidates_of(read_pieces(file, 4)) catch _ { none }) is none
}
