import ./scores_file

const header = "programme,combination,places,floor,province\n"

// Describes each programme that's read, or else the mistake.
fn read_file(text: Str) -> Text {
  scores = scores_file.parse("id,province,math\n01,north,5\n02,Huế,6\n")
  combinations = combination.parse_all("A = math\nB = 2*math\n", scores)
  programmes = parse_all(text, scores, combinations, [10_000]) catch e { return input.numbered(e) }

  programmes.map(read => describe(read, scores)).join("; ")
}

fn describe(programme: Programme, scores: Sheet) -> Text {
  floor = if programme.floor is some(least) { " from {numbers.score_text(least)}" } else { "" }
  province = if programme.province is some(at) { " of {scores.provinces[at]}" } else { "" }
  "{programme.name}: {programme.places_text} by {programme.combination.name}{floor}{province}"
}

fn read_lines(lines: Str) -> Text { read_file(header + lines) }

test read_lines {
  ""                                  => ""
  "Law,B,120,18.5,Huế\nArt,B,0,0,\n"  => "Law: 120 by B from 18.50 of Huế; Art: 0 by B from 0.00"
  "\r\n Fine Art , A , 007 , , \r\n " => "Fine Art: 7 by A"
  "Law,A,00,,north\nlaw,A,10,,\n"     => "Law: 0 by A of north; law: 10 by A"
  "Law,A,99999999999999999999,,\n"    => "Law: 99999999999999999999 by A"
  "Law,A,1,10,\nArt,B,1,20,\n"        => "Law: 1 by A from 10.00; Art: 1 by B from 20.00"
  "Law,B,1,20.001,\nArt,C,1,,\n"      => "2: programme Law has a floor of 20.001, but the top marks only add up to 20.00"
  "Law,A,1,\n"                        => "2: expected 5 fields, but found 4"
  "Law,A,1,,,\n"                      => "2: expected 5 fields, but found 6"
  " ,A,1,,\n"                         => "2: the programme's name is missing"
  "Law;Art,A,1,,\n"                   => "2: the programme's name has a semicolon in it"
  "Law,A,1,,\n\nLaw ,B,2,,\n"         => "4: programme Law is listed twice"
  "Law,,1,,\n"                        => "2: the combination is missing"
  "Law,a,1,,\n"                       => "2: there's no combination a"
  "Law,A,1,,North\n"                  => "2: no candidate is from the province North"
  "Law,A,1,,Hue\u{302}\u{301}\n"      => "2: no candidate is from the province Hue\u{302}\u{301}"
}

test "places are a whole number" {
  places = each("", "-1", "+1", "1.0", "1e3", "1 0", "ten")
  expect read_lines("Law,A,{places},,\n") == "2: the places have to be a whole number, 0 or more"
}

test "a floor is written as a score is" {
  floor = each("-1", ".5", "5.", "1.2345", "1000000", "high")
  expect read_lines("Law,A,1,{floor},\n")
    == "2: the floor has to be empty, or {numbers.description}"
}

test "the header has to be whole" {
  wrong = each("", "Law,A,1,,\n", "programme,combination,places,floor\n", "\n{header}")
  expect read_file(wrong) == "1: expected the header {header.trim()}"
  expect read_file("\u{feff}programme, combination ,places,floor,province\r\n") == ""
}
