// The draft that the page is about.
import ../draft/bundled
import ../draft/parser

pub live standard = parser.parse(bundled.source) catch _ { panic("the bundled draft is tested") }
