import ./combination
import ./scores_file

// Gives each candidate's choices, or else the mistake. The scores are in several blocks.
fn read_for(ids: [Str], text: Str) -> Text {
  scores = scores_file.parse("id,province,math\n" + ids.map(id => "{id},north,5\n").join(""), 12)
  combinations = combination.parse_all("A = math", scores)
  programmes = programme.parse_all(
    "programme,combination,places,floor,province\nLaw,A,9,,\nFine Art,A,0,,\nY,A,1,,\n",
    scores,
    combinations,
    [none],
  )

  lists = parse_all(text, scores, programmes) catch e { return input.numbered(e) }
  lists.map(list => list.map(number => programmes[number].name).join(";")).join("|")
}

fn read_lines(lines: Str) -> Text { read_for(["01", "02", "03"], "id,choices\n{lines}") }

test read_lines {
  ""                                     => "||"
  "03,Y;Law\n01,Law;Fine Art;Y\n02,\n"   => "Law;Fine Art;Y||Y;Law"
  "\r\n 02 , Fine Art\t; Law \r\n03, \n" => "|Fine Art;Law|"
  "01\n"                                 => "2: expected 2 fields, but found 1"
  "01,Law,Y\n"                           => "2: expected 2 fields, but found 3"
  ",Law\n"                               => "2: the id is missing"
  "01\u{a0},Law\n"                       => "2: the id has white space in it that isn't an ordinary space"
  "1,Law\n"                              => "2: the scores have no candidate 1"
  "01,\n02,Y\n\n01,\n01,Y\n"             => "5: candidate 01 is listed twice"
  "01,Law;\n"                            => "2: the choice is missing"
  "01,;\n"                               => "2: the choice is missing"
  "01,Law; ;Y\n"                         => "2: the choice is missing"
  "01,Law;law\n"                         => "2: there's no programme law"
  "01,Law;Y; Law\n"                      => "2: Law is chosen twice"
  "01,Y\n01,Y\n02,Z\n"                   => "3: candidate 01 is listed twice"
  "01,Y\n02,Z\n01,Y\n"                   => "3: there's no programme Z"
}

test "the ids may be in any order, and there may be none" {
  expect read_for(["c", "a", "d", "b"], "id,choices\na,Y\nb,Law\nc,Y;Law\n") == "Y;Law|Y||Law"
  expect read_for([], "id,choices\n") == ""
  expect read_for([], "id,choices\na,Y\n") == "2: the scores have no candidate a"
}

expect read_for(["01"], "01,Law\n") == "1: expected the header id,choices"
