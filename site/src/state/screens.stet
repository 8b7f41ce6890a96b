// Which screen is showing. It's in the query and not the path, so that any static host will do.
import router

// A case's name is in people's links, so it can't change.
pub table Screen | label: Str {
  shortlist      | "Shortlist"
  read           | "Read the draft"
  amend          | "Amend"
  products       | "Every product"
}

pub live current = Screen.from_name(router.query("view") else "") else Screen.shortlist

pub fn link_to(screen: Screen) -> Href { router.with_current_query("?view={screen.name}") }
