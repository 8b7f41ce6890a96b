// What the words of a clause say: its verb, and the numbers in square brackets.
import ../rules/standard { Force }

// [5.2] is a reference, which brings 5.2 in. [see 5.2] is a pointer, which only helps the reader.
pub type Piece = words(Text) | reference(Text) | pointer(Text)

// A bracket that's never closed stays among the words.
pub fn pieces(text: Str) -> List<Piece> {
  var found = List<Piece>(), rest = text
  while rest.cut('[') is (before, some(opened)) and opened.cut(']') is (inside, some(after)) {
    if inside.strip_prefix("see ") is some(number) {
      found += [:words("{before}see "), :pointer(number)]
    } else {
      found += [:words(before), :reference(inside)]
    }

    rest = after
  }

  found + [:words(rest)]
}

// The text as it would be printed, without its brackets.
pub fn plain(text: Str) -> Text { text.replace("[", "").replace("]", "") }

// The forces whose verbs the text uses.
pub fn forces(text: Str) -> List<Force> {
  Force.all.filter(force => spaced(text).contains(" {force.verb} "))
}

pub fn says_may_not(text: Str) -> Bool { spaced(text).contains(" may not ") }

// The text with a space on each side of every word, in place of any punctuation.
fn spaced(text: Str) -> List<u8> {
  " {text} ".bytes.map(byte => if byte is 'a'..='z' | 'A'..='Z' { byte } else { ' ' })
}

expect pieces("Meet [5.2] ([see A]).")
  == [:words("Meet "), :reference("5.2"), :words(" (see "), :pointer("A"), :words(").")]

expect pieces("Meet [5.2") == [:words("Meet [5.2")]
expect plain("Meet [5.2] ([see A]).") == "Meet 5.2 (see A)."
expect forces("It shall, if wet, stop, and shall not restart.") == [:obligation]
expect forces("A shallow tray, to the mayor's dismay, in May.").is_empty()
expect forces("It should beep, and may flash.") == [:recommendation, :permission]
