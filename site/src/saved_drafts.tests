// Sets and reads the drafts that the page keeps in the browser, for other tests to use. The keys
// are written out here, apart from the page's own, since people's saved drafts depend on them.
import json
import test_tabs { BrowserTab }

const applied_key = "applied-draft"
const typed_key = "typed-draft"

// The page hears of these as it would of another tab's. None stands for the original draft.
pub fn store_applied(tab: BrowserTab, source: Str?) {
  tab.store(:local, applied_key, json.encode(source))
}

pub fn store_typed(tab: BrowserTab, source: Str?) {
  tab.store(:local, typed_key, json.encode(source))
}

pub fn has_applied(tab: BrowserTab, source: Str) -> Bool {
  tab.stored(:local, applied_key) == json.encode(source)
}
