import ./scores_file

const scores_text = """
  id,province,math,art,music
  all,north,7.5,0.1,0.2
  zero,north,7.5,0,1
  no_art,north,7.5,,1
  largest,north,999999.999,999999.999,999999.999

  """

fn totals(definition: Str) -> List<Int?> {
  sheet = scores_file.parse(scores_text)
  total = parse_all(definition, sheet)[0].total
  List.filled_by(sheet.size, row => total.value(sheet.blocks[0], row))
}

fn mistake_in(text: Str) -> Text {
  _ = parse_all(text, scores_file.parse(scores_text)) catch e { return input.numbered(e) }

  "none"
}

test "a total is an exact weighted sum" {
  expect totals("A = 2 * math + 0.125*music")[..3] == [15_025_000, 15_125_000, 15_125_000]
  expect totals("A = 999999*math + 0.999*art")[3] == 999_999_999 * 999_999_999
}

test "an absence excludes a candidate, and a zero doesn't" {
  expect totals("A = math + art")[..3] == [7_600_000, 7_500_000, none]
}

test "a subject that only breaks ties adds nothing, but has to be sat" {
  expect totals("A = math; art")[..3] == [7_500_000, 7_500_000, none]
}

test "combinations and their tie-breakers keep their order" {
  sheet = scores_file.parse(scores_text)
  all = parse_all("# A comment\r\nB = art + math; music, math\r\n\r\nA=art", sheet)
  expect all.map(each => "{each.name} {each.tie_breakers}") == ["B [2, 0]", "A []"]
}

test mistake_in {
  "# nothing"             => "0: there are no combinations"
  "math + art"            => "1: expected a combination such as D01 = math + 2*english; english, math"
  "= math"                => "1: the combination's name is missing"
  "A,B = math"            => "1: the combination's name has a quote, a comma or a control character in it"
  "A = math\n\nA = art"   => "3: combination A is listed twice"
  "A ="                   => "1: the subject is missing"
  "A = math;"             => "1: the subject is missing"
  "A = maths"             => "1: the scores have no subject maths"
  "A = math; arts"        => "1: the scores have no subject arts"
  "A = math + 2*math"     => "1: math is added twice"
  "A = math; art, art"    => "1: art breaks ties twice"
  "A = 0*math"            => "1: a weight can't be 0"
  "A = -1*math"           => "1: a weight has to be {numbers.description}"
  "A = 999999*math + art" => "1: the weights have to add up to less than a million"
}
