// The draft that the page is about, and the person's amendments to it.
import storage
import ../draft/bundled
import ../draft/parser
import ../rules/standard { Standard }

// Nothing is saved for an unamended draft, so that it follows a new release of the page.
live applied = storage.slot<Text?>("applied-draft", none)

pub live original = try_parse(bundled.source) else panic("the bundled draft is tested")

// A saved text may not parse, if it was changed by hand or applied when the parser refused less.
live amended: Standard? = if @applied.value is some(text) { try_parse(text) } else { none }

pub live standard = @amended else @original
pub live is_amended = @amended is not none
pub live is_set_aside = @applied.value is not none and @amended is none
pub live source: Text = @applied.value else bundled.source

pub fn apply(text: Str) {
  @applied.set(if text == bundled.source { none } else { Text(text) })
}

fn try_parse(text: Str) -> Standard? {
  some(parser.parse(text)) catch _ { none }
}
