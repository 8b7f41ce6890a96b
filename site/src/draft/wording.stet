// The numbers in square brackets among a clause's words.

// [5.2] is a reference, which brings 5.2 in. [see 5.2] is a pointer, which only helps the reader.
pub type Piece = words(Text) | reference(Text) | pointer(Text)

// A bracket that's never closed stays among the words.
pub fn pieces(text: Str) -> List<Piece> {
  var found = List<Piece>(), rest = text
  while rest.cut('[') is (before, some(opened)) and opened.cut(']') is (inside, some(after)) {
    if inside.strip_prefix("see ") is some(number) {
      found += [:words("{before}see "), :pointer(number)]
    } else {
      found += [:words(before), :reference(inside)]
    }

    rest = after
  }

  found + [:words(rest)]
}

// The text as it would be printed, without its brackets.
pub fn plain(text: Str) -> Text { text.replace("[", "").replace("]", "") }

expect pieces("Meet [5.2] ([see A]).")
  == [:words("Meet "), :reference("5.2"), :words(" (see "), :pointer("A"), :words(").")]

expect pieces("Meet [5.2") == [:words("Meet [5.2")]
expect plain("Meet [5.2] ([see A]).") == "Meet 5.2 (see A)."
