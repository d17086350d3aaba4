test parse {
  "0"          => 0
  "7"          => 7000
  "7.5"        => 7500
  "07.05"      => 7050
  "7.125"      => 7125
  "999999.999" => 999_999_999
}

test "what isn't an exact score is refused" {
  text = each(
    "",
    ".",
    "7.",
    ".5",
    "-1",
    "+1",
    "1e3",
    "7.1255",
    "7.1.2",
    "7 5",
    "NA",
    "1000000",
    "99999999999999999999999",
  )
  expect parse(text) is none
}

test total_text {
  0          => "0.00"
  24_500_000 => "24.50"
  24_050_000 => "24.05"
  7_125_000  => "7.125"
  1          => "0.000001"
}

test "a score that's written reads back the same" (score: Thousandths) {
  var out = List<u8>()
  write_score(edit out, score)
  expect parse(out) == score
}
