import ../samples { edited }
import ./bundled
import ./complaints { complaint, is_invisible, start }
import ./parser

test "a class or a feature can't have a blank name" {
  expect complaint(edited(bundled.source, "hub | Hub |", "hub | |"))
    == "7: A class needs a name, between its first | and its second."
  expect complaint(edited(bundled.source, "radio | Radio link |", "radio |   |"))
    == "12: A feature needs a name, between its first | and its second."
}

test "a name is accepted just when some of it can be seen" {
  word = each("class", "feature")
  for code in 0..0xe1000 {
    mark = Char.of(u32(code)) else continue
    if unicode.category(mark) is not :space_separator and not unicode.is_default_ignorable(mark) {
      continue
    }

    expect complaint("{start}{word} fan | {mark} {mark} | Air")
      == "4: A {word} needs a name, between its first | and its second."
    expect complaint("{start}{word} fan | {mark}é{mark} |") == "none"
  }
}

test "a mark of direction or a joiner can't hide a word" {
  clause = each("It shall be blue, No\u{200c}te: some use [1].", "It may nev\u{200e}er glow.")
  expect complaint("{start}1.1 {clause}") == "4: {is_invisible}"
  expect complaint("{start}1.1 It shall be marked ⚠\u{fe0f}.") == "none"
}

test "a word processor's soft line break can't hide a clause inside a note" {
  expect complaint("{start}NOTE Hm.{each("\u{b}", "\u{2028}")}1.1 It shall glow.")
    == "4: This line has a hidden line break or a control character. Type it again."
}

test "nothing that Unicode calls invisible gets a ban past the parser, wherever it stands" {
  ban = "It may never glow."
  for code in 0..0xe1000 {
    mark = Char.of(u32(code)) else continue
    if not unicode.is_default_ignorable(mark) and unicode.category(mark) is not :control {
      continue
    }

    // These are seen, as a gap.
    if mark is '\t' | '\n' { continue }
    for at in 6..=12 {
      expect complaint("{start}1.1 {ban[..at]}{mark}{ban[at..]}") != "none"
    }
  }
}

test "whatever Unicode breaks a line at, the clause after it is read or the draft is refused" {
  above = each("draft X | Lamps", "# 1.1 Title", "1.1 It shall beep.", "NOTE Hm.", "EXAMPLE Hm.")
  line_break = each("\n", "\r\n", "\r", "\u{b}", "\u{c}", "\u{85}", "\u{2028}", "\u{2029}")
  standard = parser.parse("{start}{above}{line_break}1.2 It shall glow.") catch _ {
    expect not line_break.has('\n')
    return
  }

  expect standard.find("1.2") is not none
}
