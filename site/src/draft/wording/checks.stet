// Refuses words that could be listed wrongly. Only the first flaw is reported, so the order of the
// checks decides what a writer is told.
import ../../rules/standard { Force }
import ../characters
import ../specification { is_fairly_worded }
import ./asides
import ./flaws { Flaw }
import ./ranges
import ./sentences
import ./titles
import ./verbs

// Gives how firmly the clause binds.
pub fn check_clause(text: Str) -> Force {
  claim if succeeds { is_fairly_worded(:clause(result), text) }

  if characters.has_invisible(text) { fail Flaw.invisible_character }

  // Asides come before the verb, or a note's “shall” could pass for the clause's own.
  if asides.has_label(text) { fail Flaw.aside }
  if asides.has_reference_in_aside(text) { fail Flaw.reference_in_aside }
  if asides.has_verb_in_aside(text) { fail Flaw.aside }
  force = verbs.force(text)
  if sentences.has_stray_reference(text) { fail Flaw.stray_reference }
  if ranges.has_range(text) { fail Flaw.range }
  force
}

pub fn check_title(title: Str) {
  claim if succeeds { is_fairly_worded(:heading, title) }

  if characters.has_invisible(title) { fail Flaw.invisible_character }
  if titles.has_demand(title) { fail Flaw.demand_in_title }
}
