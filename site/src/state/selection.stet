// The clause or heading whose reasons are open. It's in the address, so that it can be linked to.
import router
import ./document

pub live number: Text = router.query("clause") else ""
pub live selected: Size? = document.standard.find(@number)

pub fn select(at: Size) {
  if @selected != at { show(document.standard.entries[at].number) }
}

pub fn close() { show("") }

fn show(number: Str) { router.step(router.with_current_query("?clause={number}")) }
