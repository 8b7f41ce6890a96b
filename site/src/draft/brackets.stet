// The numbers in square brackets among a clause's words.
import ./specification { cites, could_be_number, refers_at }

// [5.2] is a reference, which brings 5.2 in. [see 5.2] is a pointer, which only helps the reader.
pub type Piece = words(Text) | reference(Text) | pointer(Text)

const pointer_mark = "see "

// Whether a square bracket opens a reference here, and not a pointer.
pub fn opens_reference(text: [u8], at: Size) -> Bool {
  require at < text.size
  claim result == refers_at(text, at)

  text[at] == '[' and not text[at + 1..].starts_with(pointer_mark)
}

// Where each reference's bracket opens.
pub fn find_references(text: [u8]) -> List<Size> {
  claim every at: Size { result.has(at) == refers_at(text, at) }

  var brackets = List<Size>()
  for at in 0..text.size {
    invariant every done: Size { brackets.has(done) == (done < at and refers_at(text, done)) }

    if opens_reference(text, at) { brackets.push(at) }
  }

  brackets
}

// A bracket that's never closed stays among the words.
pub fn pieces(text: Str) -> List<Piece> {
  claim every piece in result {
    if piece is :reference(number) { cites(text, number) }
  }

  claim every number: Text {
    if could_be_number(number) and cites(text, number) { accounts_for(result, number) }
  }

  var found = List<Piece>(), rest = text
  while rest.cut('[') is (before, some(opened)) and opened.cut(']') is (inside, some(after)) {
    invariant rest.size <= text.size and rest.bytes == text.bytes[text.size - rest.size..]
    invariant every number: Text {
      if could_be_number(number) and cites(text, number) {
        accounts_for(found, number) or cites(rest, number)
      }
    }

    if opens_reference(rest, before.size) {
      found += [:words(before), :reference(inside)]
    } else {
      found += [:words("{before}{pointer_mark}"), :pointer(inside[pointer_mark.size..])]
    }

    rest = after
  }

  found + [:words(rest)]
}

// A number in brackets is only missed inside another bracket, as in “[5 [6]”.
pub spec fn accounts_for(found: [Piece], number: Text) -> Bool {
  found.has(:reference(number)) or any piece in found {
    piece is :reference(inside) | :pointer(inside) and inside.has('[')
  }
}

// The text as it would be printed, without its brackets.
pub fn plain(text: Str) -> Text { text.replace("[", "").replace("]", "") }

expect pieces("Meet [5.2] ([see A]).")
  == [:words("Meet "), :reference("5.2"), :words(" (see "), :pointer("A"), :words(").")]

expect pieces("Meet [5.2") == [:words("Meet [5.2")]
expect plain("Meet [5.2] ([see A]).") == "Meet 5.2 (see A)."
