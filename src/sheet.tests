// Returns the mistake in a file, after its line number.
fn mistake_in(text: [u8], piece_bytes: Size = 100) -> Text {
  _ = Sheet.parse(text, piece_bytes) catch e { return "{e.line else 0}: {e.message}" }
  "none"
}

test "a file is read the same way however it's divided among threads" {
  text = "id,province,math,art\n07,Huế,7.5,\n7,Hà Nội,0,10\n8,Huế,,\n9,Cà Mau,1.125,2\n"
  sheet = Sheet.parse(text, each(0..80))
  expect sheet.subjects == ["math", "art"] and sheet.ids == ["07", "7", "8", "9"]
  expect sheet.provinces == ["Huế", "Hà Nội", "Cà Mau"] and sheet.province_of == [0, 1, 0, 2]
  expect sheet.scores[0] == [7500, 0, none, 1125] and sheet.scores[1] == [none, 10_000, none, 2000]
  expect sheet.highest == [7500, 10_000]
}

test "a byte-order mark, CR LF, spaces, blank lines and no last line break are accepted" {
  sheet = Sheet.parse("\u{feff}id, province, math\r\n a , north , 1 \r\n\r\nb,north, \r\nc,north,2")
  expect sheet.ids == ["a", "b", "c"] and sheet.provinces == ["north"]
  expect sheet.scores[0] == [1000, none, 2000]
}

expect Sheet.parse("id,province,math").size() == 0

test mistake_in {
  ""                               => "1: expected the header id,province and then the subjects"
  "id,province\n"                  => "1: expected the header id,province and then the subjects"
  "province,id,math\n"             => "1: expected the header id,province and then the subjects"
  "id,province,math,math\n"        => "1: subject math is listed twice"
  "id,province,math,\n"            => "1: the subject is missing"
  "id,province,math\na,n\n"        => "2: expected 3 fields, but found 2"
  "id,province,math\na,n,7,5\n"    => "2: expected 3 fields, but found 4"
  "id,province,math\n,n,1\n"       => "2: the id is missing"
  "id,province,math\na,,1\n"       => "2: the province is missing"
  "id,province,math\na,\"n\",1\n"  => "2: the province has a quote, a comma or a control character in it"
  "id,province,math\na,n,-1\n"     => "2: the score for math has to be empty, or {numbers.description}"
  "id,province,math\na,n,1\na,s,2" => "0: candidate a is listed twice"
}

expect mistake_in(concat(["id,province,math\n", [0xff], ",n,1"])) == "2: the id isn't UTF-8"

test "the first bad line is reported, whichever thread finds it" {
  text = "id,province,math\na,n,1\n\nb,n,2\nc,n\nd,n,3\ne\n"
  expect mistake_in(text, each(0..30)) == "5: expected 3 fields, but found 2"
}
