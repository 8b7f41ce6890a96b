// The clause or heading whose reasons are open, and the focus's way to them and back. The selection
// is in the address, so that it can be linked to.
import browser
import router
import ../rules/product { Product }
import ./choices
import ./document

pub live number: Text = router.query("clause") else ""
pub live selected: Size? = document.standard.find(@number)

// The control, outside the reasons, that opened them, and the number that it picked.
data Opener { id: HtmlName, picked: Text, was_keyboard: Bool = false }

// There's one for each number that has been picked, since Back can return to any of them.
var openers = Map<Text, Opener>()

// Reasons that came with a link belong to their own row.
live opener = @openers.get(@number) else Opener { id: row_id(@number), picked: @number }

// The id of a clause's button in the list, or of a heading in the draft.
pub fn row_id(entry_number: Str) -> HtmlName { "row-{entry_number}" }

// `from` is the id to come back to. A control inside the reasons has none, so the opener stays.
pub fn select(at: Size, click: PointerEvent, from: HtmlName?) {
  picked = document.standard.entries[at].number
  was_keyboard = is_keyboard(click)
  @openers[picked] = if from is some(id) { Opener { id, picked, was_keyboard } } else { @opener }
  if @selected != at { show(picked) }
  if was_keyboard { Window.focus("reasons-title") }
}

// The shortlist of a product, less any feature that the draft lacks, with a clause's reasons open
// if the draft has that clause.
pub fn link_to(product: Product, clause_number: Str) -> Href {
  standard = document.standard
  features = standard.preface.features.map(it => it.id).filter(id => product.features.has(id))
  is_clause = standard.find(clause_number) is some(at) and standard.entries[at].is_clause()
  address = choices.address_of(Product { ..product, features })
  "{address}&clause={if is_clause { clause_number } else { "" }}"
}

// Goes there now, and not after the click as a link would, so that the focus can follow. The link
// is on another screen, so the reasons close to their own row.
pub action follow_link(product: Product, picked: Text, was_keyboard: Bool) {
  restart if running

  @openers[picked] = Opener { id: row_id(picked), picked, was_keyboard }
  router.push(link_to(product, picked))
  await next_draw()
  if was_keyboard and browser.document.get_element_by_id("reasons-title") is some(title) {
    title.focus()
  }
}

// Enter and the space bar click a button too.
pub fn is_keyboard(click: PointerEvent) -> Bool { click.click_count == 0 }

pub action close(by_keyboard: Bool) {
  restart if running

  Opener { id, picked, was_keyboard } = @opener
  show("")
  await next_draw()

  // The opener may have gone, and so may its clause's row. That leaves the list's start.
  target = browser.document.get_element_by_id(id)
    else browser.document.get_element_by_id(row_id(picked))
    else browser.document.query_selector("[id^='row-'], #empty-list")
    else return
  target.focus(prevent_scroll: true)

  // Someone who only points may have scrolled on, and wouldn't want to be taken back.
  if was_keyboard or by_keyboard { target.scroll_into_view(block: :nearest) }
}

fn show(picked: Str) { router.step(router.with_current_query("?clause={picked}")) }
