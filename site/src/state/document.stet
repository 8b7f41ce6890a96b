// The draft that the page is about, and the person's amendments to it.
import storage
import ../draft/bundled
import ../draft/parser { Mistake }
import ../rules/standard { Standard }

// Nothing is saved for an unamended draft, so that it follows a new release of the page.
live applied = storage.slot<Text?>("applied-draft", none)

pub live original = parser.parse(bundled.source) catch _ { panic("the bundled draft is tested") }

// A saved text may not parse, if it was changed by hand or applied when the parser refused less.
live amendment: Reading? = @applied.value.map(text => reading_of(text))

pub live standard = if @amendment is some(:sound(amended)) { amended } else { @original }
pub live is_amended = @amendment is some(:sound(_))
pub live set_aside_for: Mistake? = if @amendment is some(:faulty(mistake)) { mistake } else { none }
pub live source: Text = @applied.value else bundled.source
pub live source_in_use: Text = if @is_amended { @source } else { bundled.source }

pub fn apply(text: Str) {
  @applied.set(if text == bundled.source { none } else { Text(text) })
}

pub type Reading = sound(Standard) | faulty(Mistake)

pub fn reading_of(text: Str) -> Reading {
  Reading.sound(parser.parse(text)) catch mistake { :faulty(mistake) }
}
