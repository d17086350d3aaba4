// The subject combinations, which are read from lines such as:
//
//     D01 = math + literature + 2*english; english, math
import ./block { Scores }
import ./formula { Formula }
import ./input { Mistake, Piece }
import ./numbers { Thousandths }
import ./sheet { Sheet }

pub type Combination {
  pub readonly name: Str,
  // It gives millionths. A subject that only breaks ties has a factor of 0, so that missing it
  // excludes a candidate too.
  pub readonly total: Formula,
  // Subjects, in the order that they're compared.
  pub readonly tie_breakers: List<Size>,
}
  claim every subject in @tie_breakers { @total.has_subject(subject) }
  claim every j in 0..@tie_breakers.size {
    every i in 0..j { @tie_breakers[i] != @tie_breakers[j] }
  }

// The rule for who is ahead. It's above 0 if `a` is, below 0 if `b` is, and 0 for a full tie.
pub spec fn Combination.lead(self, a: Scores, b: Scores) -> Int {
  @lead_after(@tie_breakers.size, a, b)
}

// The higher total wins. Only a tie is left to the next tie-breaker, of the first `count`.
pub spec fn Combination.lead_after(self, count: Int, a: Scores, b: Scores) -> Int {
  require 0 <= count <= @tie_breakers.size

  if count == 0 { return @total.exact(a) - @total.exact(b) }
  (so_far, subject) = (@lead_after(count - 1, a, b), @tie_breakers[count - 1])
  if so_far != 0 { so_far } else { a.of(subject) - b.of(subject) }
}

pub fn parse_all(text: [u8], sheet: Sheet) -> List<Combination> {
  from text

  var combinations = List<Combination>(), names = Set<Str>()
  for (line, definition) in Piece.of_file(text).lines() {
    if definition.starts_with("#") { continue }
    combination = Combination.parse(definition, sheet) catch e { fail e.on_line(line) }
    if names.has(combination.name) {
      fail Mistake { line, message: "combination {combination.name} is listed twice" }
    }

    names.add(combination.name)
    combinations.push(combination)
  }

  if combinations.is_empty() { fail Mistake { message: "there are no combinations" } }

  combinations
}

// Lists the tie-breakers first, so that a grid's cells are in their order.
pub fn Combination.subjects(self) -> List<Size> {
  @tie_breakers + @total.subjects().filter(subject => not @tie_breakers.has(subject))
}

fn Combination.parse(definition: [u8], sheet: Sheet) -> Combination {
  from definition

  (label, some(rule)) = definition.cut('=') else fail Mistake {
    message: "expected a combination such as D01 = math + 2*english; english, math",
  }

  name = input.name(label, "combination's name")
  (sum, ties) = rule.cut(';')
  var total = parse_sum(sum, sheet)
  tie_breakers = if ties is some(names) { parse_tie_breakers(names, sheet) } else { [] }
  for subject in tie_breakers { total.add(subject, 0) }
  Combination { name, total, tie_breakers }
}

fn parse_sum(text: [u8], sheet: Sheet) -> Formula {
  var sum = Formula.empty(), all_weights: Thousandths = 0
  for term_text in text.split('+') {
    (weight, subject) = match term_text.cut('*') {
      (digits, some(name)) => (parse_weight(digits), sheet.subject_named(name))
      (name, none) => (Thousandths(numbers.one), sheet.subject_named(name))
    }

    if sum.terms.any(term => term.subject == subject) {
      fail Mistake { message: "{sheet.subjects[subject]} is added twice" }
    }

    // This keeps every total within an Int.
    all_weights = Thousandths.of(all_weights + weight)
      else fail Mistake { message: "the weights have to add up to less than a million" }
    sum.add(subject, weight)
  }

  sum
}

fn parse_weight(text: [u8]) -> Thousandths {
  weight = numbers.parse(text.trim())
    else fail Mistake { message: "a weight has to be {numbers.description}" }
  if weight == 0 { fail Mistake { message: "a weight can't be 0" } }
  weight
}

fn parse_tie_breakers(text: [u8], sheet: Sheet) -> List<Size> {
  var subjects = List<Size>()
  for name in text.split(',') {
    subject = sheet.subject_named(name)
    if subjects.has(subject) {
      fail Mistake { message: "{sheet.subjects[subject]} breaks ties twice" }
    }

    subjects.push(subject)
  }

  subjects
}
