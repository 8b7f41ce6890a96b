import ../complaints { complaint, is_invisible, start }

test "a requirement can't be dropped by being made a heading" {
  expect complaint("{start}# 1.1 It {each("shall", "SHOULD", "must")} glow.\n1.1.1 It may blink.")
    == "4: A heading is never listed, so what it asks for needs a clause of its own."
  expect complaint("{start}# 1.1 It sh\u{ad}all glow.") == "4: {is_invisible}"
  expect complaint("{start}# 1.1 Parts that may be touched") == "none"
}

test "a section of notes or examples can't have a clause" {
  title = each("Worked examples", "Guidance (informative)", "NOTES", "Explanatory notes", "Remarks")
  section = "{start}1.1 It shall glow.\n# A {title}\n# A.1 A lamp\nEXAMPLE It shall be blue.\n"
  expect complaint(section) == "none"
  expect complaint("{section}{each("A.1.1", "A.2")} It shall be matt.")
    == "8: The title of A says that it's informative, so begin this line with NOTE or EXAMPLE, or change that title."
  expect complaint("{section}# B Release notes\nB.1 They shall be dated.") == "none"
}
