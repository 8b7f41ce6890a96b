// What the parser says of a draft, for other tests to use.
import ./parser

// A line that follows these is line 4.
pub const start = "class lamp | Lamp | It glows.\nfeature radio | Radio | Links\n# 1 General\n"

// The messages that several tests expect.
pub const needs_own_line = "A note or an example needs a line of its own, with no number."

pub const example_would_bind =
  "A reference in an example would bind. Make it a pointer, as in [see 5.2], or reword the clause."

pub const needs_verb = "A reference needs “shall”, “should” or “may” in its own part of its sentence, which is cut at each semicolon, “but”, “except” and “need not”. If it isn't meant to bind, make it a pointer, as in [see 5.2]. To let a product off a clause, use “unless”."
pub const is_invisible = "1.1 has an invisible character, such as a soft hyphen. Type it again."

pub fn complaint(source: Str) -> Text {
  _ = parser.parse(source) catch mistake { return "{mistake.line}: {mistake.message}" }
  "none"
}
