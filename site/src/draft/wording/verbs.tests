test force {
  "It shall, if wet, stop, and shall not restart." => :obligation
  "It SHALL glow, and must not beep."              => :obligation
  "Should it be wet, wipe it."                     => :recommendation
  "It should never glow before May."               => :recommendation
  "It MAY glow."                                   => :permission
  "It may be blue, and red is ruled out."          => :permission
  "It may draw at most 2 W."                       => :permission
}

test "a clause needs one verb, in any case" {
  clause = each(
    "A shallow tray, to the mayor's dismay, in May.",
    "It must glow.",
    "It should beep, and may flash.",
    "It SHALL glow, and may beep.",
    "It Shall glow, and should beep.",
    "It shall glow, and MAY beep.",
  )
  expect force(clause) fails :not_one_verb
}

test "a demand in other words can't ride on a weaker verb" {
  demand =
    each("must", "MUST", "has  to", "needs to", "required to", "ought", "not allowed", "disallowed")
  expect force("It {demand} glow, and {each("may", "should")} beep.") fails :demands(word)
    and word == demand
}

test "a ban isn't a permission" {
  clause = each(
    "No product may exceed 60 °C.",
    "It may never exceed 60 °C.",
    "It may  not glow.",
    "It may\u{a0}NOT glow.",
    "It may, however, not glow.",
    "It may if wet not glow.",
    "It may glow, but can’t beep.",
    "It may glow if wet and never otherwise.",
    "It may glow if wet, never otherwise.",
    "It may draw no more than 2 W.",
    "It may be opened only with a tool.",
    "Only an adult may open it.",
    "Neither the lid nor the base may glow.",
    "Under no circumstances may it glow.",
    "Given that it is hot no part may glow.",
    "If it is wet no part may glow.",
    "A part that is hot may not glow.",
    "The maker ensures that no part, however small, may glow.",
    "Where fitted no cover, lid or door may be opened.",
    "The maker ensures that absolutely no part may glow.",
    "The maker ensures that at no time may it glow.",
  )
  expect force(clause) fails :forbids(_)
}

test "a negative subject makes a ban, whatever comes before it or inside it" {
  opening = each("", "If it is wet ", "If it is wet, ", "Where fitted ", "The maker ensures that ")
  adverb = each("", "absolutely ", "almost ", "then ")
  negative = each("no", "not one", "none of the", "only the", "neither")
  subject = each(
    "part",
    "cover, lid or door",
    "part, however small,",
    "loose, live part",
    "lid, the door or the base",
  )
  expect force("{opening}{adverb}{negative} {subject} may glow.") fails :forbids(_)
}

test "a permission can say when or to what it applies, in negative words" {
  clause = each(
    "It may listen, if no sound is kept.",
    "If it is not wet, it may glow.",
    "Statistics that identify no household may be kept.",
    "A part that is not live may be bare.",
    "It may cover products that differ only in colour.",
    "Keys may be kept in read-only memory.",
    "A knot may be noticed.",
    "If no sound is kept, readings or images may be.",
    "If the hub cannot connect, readings may be held.",
    "If used only indoors, the lid may be left off.",
    "Ports that supply no power may be bare.",
  )
  expect force(clause) == :permission
}

test "“with no battery” is refused, and “that has no battery” is the way to write it" {
  expect force("A product with no battery may omit the warning.") fails :forbids(_)
  expect force("A product that has no battery may omit the warning.") == :permission
}
