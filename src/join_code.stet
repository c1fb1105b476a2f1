// The code that lets a student into an exam, such as 7KQ2-MXPD.
import clock { random_id }

// It's copied from a slide, so this leaves out 0, O, 1, I and L.
const alphabet = "23456789ABCDEFGHJKMNPQRSTUVWXYZ"

pub fn draw() -> Text { "{draw_half()}-{draw_half()}" }

fn draw_half() -> Text {
  var half = ""
  for _ in 0..4 { half.push_char(Char(alphabet[random_id(alphabet.size)])) }
  half
}

// Forgives small letters, spaces and a missing hyphen.
pub fn tidy(typed: Str) -> Text {
  var code = ""
  for letter in typed.upper_ascii().chars {
    if letter is not 'A'..='Z' | '0'..='9' { continue }
    if code.size == 4 { code.push('-') }
    code.push_char(letter)
  }

  code
}

expect tidy(each("7KQ2-MXPD", " 7kq2 mxpd ", "7kq2mxpd")) == "7KQ2-MXPD"
