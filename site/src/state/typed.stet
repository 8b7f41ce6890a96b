// The text in the editor, which the rest of the page doesn't use until it's applied.
import storage
import extra/code_view
import ../draft/bundled
import ./document

// Typing is saved as it goes, so that neither a reload nor another tab loses it.
live saved = storage.slot<Text?>(
  "typed-draft",
  none,
  on.outside_change: @text = @saved.value else bundled.source,
)

pub var text: Text = @saved.value else bundled.source

task save_typing {
  restart on @text

  wanted = if @text == bundled.source { none } else { some(@text) }
  if wanted != @saved.value { @saved.set(wanted) }
}

pub live reading = document.reading_of(@text)
pub live is_in_use = @text == document.source_in_use

pub fn reset_to(source: Str) { @text = source }

// The editor draws this. It's here because only a var's own file can tie a field to it.
pub view Field(...textarea) {<code_view.CodeField value={edit @text} .../>}
