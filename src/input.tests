// Gives a mistake after its line number, or after 0 if it has none. The tests of every reader use
// it.
pub fn numbered(mistake: Mistake) -> Text { "{mistake.line else 0}: {mistake.message}" }

fn mistake_in(field: Str) -> Text {
  _ = name(field, "name") catch e { return e.message }
  "none"
}

// Unicode's White_Space, and then the spaces that have no width.
fn is_white(code: Int) -> Bool {
  code is 9..=13 | 0x20 | 0x85 | 0xa0 | 0x1680 | 0x2000..=0x200a | 0x2028 | 0x2029 | 0x202f | 0x205f
    or code is 0x3000 | 0x180e | 0x200b | 0x2060 | 0xfeff
}

test "a name may hold any character but a quote, a comma or a control character" {
  for code in 0..=0x10ffff {
    char = Char.of(u32(code)) else continue
    expect mistake_in("ế{char}y")
      == if code is 0..=0x1f | 0x22 | 0x2c | 0x7f..=0x9f {
        "the name has a quote, a comma or a control character in it"
      } else {
        "none"
      }
  }
}

test "a name is missing just if it's all white space" {
  for code in 0..=0x10ffff {
    char = Char.of(u32(code)) else continue
    expect (mistake_in("{char}") == "the name is missing") == is_white(code)
    expect (mistake_in("\u{a0} {char}\u{200b}") == "the name is missing") == is_white(code)
  }
}
