import ./model { Candidate, Rule }
import ./scores_file

fn key(all: [Word], sheet: Sheet, candidate: Size) -> List<Int>? {
  var values = List<Int>()
  for word in all {
    values.push(try word.formula.value(sheet.blocks[0], candidate))
  }

  values
}

test "keys are in the order of the total and then each tie-breaker" (
  a: Candidate,
  b: Candidate,
  rule: Rule,
) {
  text = model.scores_text([a, b])
  definition = rule.definition("A")
  sheet = scores_file.parse(text)
  all = words(combination.parse_all(definition, sheet)[0], sheet)
  expect (all[0].formula.value(sheet.blocks[0], 0) is none) == (rule.merit(a) is none)
  if (rule.merit(a), rule.merit(b)) is (some(merit_a), some(merit_b)) {
    key_a = key(all, sheet, 0) else panic("a has every subject")
    key_b = key(all, sheet, 1) else panic("b has every subject")
    expect (key_a < key_b) == (merit_a < merit_b) and (key_a == key_b) == (merit_a == merit_b)
    radix = all[0].radix
    expect (key_a[0] / radix == key_b[0] / radix) == (merit_a[0] == merit_b[0])
    for at, word in all { expect 0 <= key_a[at] <= word.highest }
  }
}

fn word_count(scores: Str, definition: Str) -> Int {
  text = "id,province,a,b,c\nx,north,{scores}\ny,north,0.001,0.001,0.001\n"
  sheet = scores_file.parse(text)
  words(combination.parse_all(definition, sheet)[0], sheet).size
}

test word_count {
  "10,10,10", "A = 2*a + b + c; a, b, c"             => 1
  "999999,999999,999999", "A = a + 999*b; a, b, c"   => 3
  "0,999999,1000", "A = 999999*a + 0.001*b; b, c, a" => 2
}
