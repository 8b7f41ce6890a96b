// What can be wrong with the words of a clause or a heading, and what its writer is told.
pub type Flaw =
  | invisible_character
  | demand_in_title
  | aside
  | reference_in_aside
  | not_one_verb
  | demands(word: Text)
  | forbids(word: Text)
  | stray_reference
  | range

// The number is the clause's or the heading's.
pub fn Flaw.message(self, number: Str) -> Text {
  match self {
    :invisible_character =>
      "{number} has an invisible character, such as a soft hyphen. Type it again."
    :demand_in_title => "A heading is never listed, so what it asks for needs a clause of its own."
    :aside => "A note or an example needs a line of its own, with no number."
    :reference_in_aside => "A reference in an example would bind. Make it a pointer, as in [see 5.2], or reword the clause."
    :not_one_verb => "{number} needs exactly one of “shall”, “should” and “may”."
    :demands(word) =>
      "“{word}” would be listed as optional. Give it a clause of its own, with “shall” or “should”."
    :forbids(word) =>
      "“May” with “{word}” would be listed as a permission. To forbid something, write “shall not”."
    :stray_reference => "A reference needs “shall”, “should” or “may” in its own part of its sentence, which is cut at each semicolon, “but”, “except” and “need not”. If it isn't meant to bind, make it a pointer, as in [see 5.2]. To let a product off a clause, use “unless”."
    :range =>
      "A range would leave out the clauses between its ends. Name each clause, or their heading."
  }
}
