// The clauses, in a tab for each verdict.
import widgets/tabs
import ../reports/listing { Verdict }
import ../reports/search_box
import ../state/document
import ../state/results
import ./clause_row { ClauseRow }

var shown = Verdict.obligation
var search = ""

fn matching(verdict: Verdict) -> List<Size> {
  results.clauses(verdict).filter(at => search_box.matches(document.standard, at, @search))
}

pub view Lists() {
  live sections = listing.sections(document.standard, matching(@shown))

  <section class="sheet" aria-label="Shortlist">
    <header>
      <tabs.Tabs
        id="verdicts"
        aria-label="Kinds of clause"
        items={Verdict.all}
        selected={@shown}
        on.select={@shown = value}
      >
        view label(verdict) { <TabLabel verdict={verdict}/> }
      </tabs.Tabs>
      <input
        type="search"
        aria-label="Search the clauses"
        placeholder="Search by word or number"
        value={edit @search}
      />
    </header>
    <tabs.Panel id="verdicts">
      for section in @sections {
        <h3>{document.standard.entries[section.at].title()}</h3>
        <ul>
          for at in section.clauses { <li><ClauseRow at={at}/></li> }
        </ul>
      }
      if @sections.is_empty() {
        <p class="empty" id="empty-list" tabindex="-1">
          if @search.is_blank() {
            "This list is empty for your product."
          } else {
            "Nothing in this list matches “{@search.trim()}”."
          }
        </p>
      }
    </tabs.Panel>
  </section>
}

view TabLabel(verdict: Verdict) {
  total = results.clauses(verdict).size

  <span class="swatch is-{verdict.name}"></span>
  "{verdict.title} "
  <b>
    if @search.is_blank() { "{total}" } else { "{matching(verdict).size}/{total}" }
  </b>
}
