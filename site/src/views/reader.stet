// The whole draft in order, with what doesn't apply faded.
import extra/tree_view
import ../reports/reasons
import ../state/document
import ../state/results
import ../state/selection
import ./clause_row { ClauseRow }
import ./prose { Remark }

pub view Reader() {
  task follow_selection {
    restart on selection.selected

    if selection.selected is some(at) { Window.scroll_into_view("entry-{at}") }
  }

  <article class="sheet" aria-label="The draft">
    for at, entry in document.standard.entries key at {
      <div
        id="entry-{at}"
        class.heading={entry.kind is :heading}
        class.informative={entry.is_informative()}
        class.faded={results.verdicts[at] == :excluded}
      >
        match entry.kind {
          :heading => if entry.parent is none {
            <h3 id={selection.row_id(entry.number)} tabindex="-1">{entry.title()}</h3>
          } else {
            <h4 id={selection.row_id(entry.number)} tabindex="-1">{entry.title()}</h4>
          }
          :clause(_) => <ClauseRow at={at}/>
          :note | :example => <Remark at={at}/>
        }
        if reasons.scope(document.standard, at) is some(scope) { <p class="scope">{scope}</p> }
      </div>
    }
  </article>
}

fn contents_item(heading: Size) -> tree_view.Item {
  clauses = document.standard.clauses_under(heading)
  tree_view.Item {
    id: "entry-{heading}",
    label: document.standard.entries[heading].title(),
    detail: if clauses.is_empty() {
      ""
    } else {
      "{results.count_applying(clauses)} of {clauses.size}"
    },
  }
}

pub view TableOfContents() {
  live items = document.standard.headings_in(none).map(section => tree_view.Item {
    ..contents_item(section),
    children: document.standard.headings_in(section).map(heading => contents_item(heading)),
  })

  <h2>"Contents"</h2>
  <p class="muted">"Each count is of the clauses that apply."</p>
  <tree_view.Tree
    items={@items}
    label="Contents"
    selects_branches={true}
    on.select={Window.scroll_to(value)}
  />
}
