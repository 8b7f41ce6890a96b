// Where a person tries out a change to the draft's text.
import widgets/dialog
import widgets/toasts
import ../draft/bundled
import ../draft/parser { Mistake }
import ../state/document
import ../state/screens
import ../state/selection
import ../state/typed
import ./amendment_notes { Effect, Notation }
import ./caret

fn apply() {
  document.apply(typed.text)
  toasts.show("The page now uses this text.", kind: :success)
}

action go_back() {
  skip if running

  question = "Discard what you've typed since you last applied it?"
  if await dialog.confirm(question, accept: "Discard", is_destructive: true) {
    typed.reset_to(document.source)
  }
}

action restore() {
  skip if running

  if await dialog.confirm("Discard all your amendments?", accept: "Discard", is_destructive: true) {
    document.apply(bundled.source)
    typed.reset_to(bundled.source)
  }
}

fn go_to_line(line: Int) { caret.go_to_line("source", typed.text, line) }

fn go_to_number(number: Str) {
  found =
    typed.text.lines().find_where(line => line.replace("#", "").trim().starts_with("{number} "))
  if found is some(index) { go_to_line(index + 1) }
}

pub view Editor() {
  task follow_selection {
    restart on selection.number

    go_to_number(selection.number)
  }

  <typed.Field id="source" aria-label="The draft's text"/>
  <aside class="sheet stack" aria-label="Effect of the amendment">
    <h2>"Try an amendment"</h2>
    <Buttons/>
    match typed.reading {
      :faulty(mistake) => <Complaint mistake={mistake}/>
      :sound(_) if typed.text == bundled.source => <Invitation/>
      :sound(proposal) => <Effect proposal={proposal}/>
    }
    <p>
      <a href={screens.link_to(:products)}>"See what the applied text does to every product"</a>
    </p>
    <Notation/>
  </aside>
}

view Buttons() {
  can_apply = typed.reading is :sound(_) and typed.text != document.source
  can_go_back = document.source != bundled.source and typed.text != document.source
  can_restore = document.source != bundled.source or typed.text != bundled.source

  <div class="row">
    <button class="primary" disabled={not can_apply} on.click={apply()}>"Apply to the page"</button>
    <button class="ghost" disabled={not can_restore} on.click={restore()}>
      "Restore the original"
    </button>
    if can_go_back {
      <button class="ghost" on.click={go_back()}>"Back to the applied text"</button>
    }
  </div>
}

view Complaint(mistake: Mistake) {
  <p class="alert danger" role="status">
    <span>
      <button class="link" on.click={go_to_line(mistake.line)}>"Line {mistake.line}"</button>
      ": {mistake.message}"
    </span>
  </p>
}

view Invitation() {
  <p>
    "Edit the text, or paste a draft of your own, to see what changes for your product. It stays in this browser."
  </p>
  <p>
    "For a start, "
    <button class="link" on.click={go_to_number("7.2.4")}>"go to 7.2.4"</button>
    " and put the line "
    <code>"unless sensor"</code>
    " under it."
  </p>
}
