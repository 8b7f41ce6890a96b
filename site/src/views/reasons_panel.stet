// Says in full why the selected clause applies, or why it doesn't.
import icons { Icon }
import widgets/dialog
import ../reports/reasons
import ../rules/grounds { Via }
import ../rules/obstacles
import ../rules/shortlist { Finding }
import ../state/choices
import ../state/document
import ../state/layout
import ../state/results
import ../state/selection
import ./clause_row { ClauseRow }
import ./insight_notes { Levers, OtherWays }
import ./prose { Citation, Prose, Remark }

// The children fill the panel's column while nothing is selected.
pub view ReasonsPanel(children: view()) {
  if not layout.is_narrow {
    <aside
      class="sheet reasons"
      id="reasons"
      aria-label="Reasons"
      tabindex="-1"
      on.keydown.escape={if selection.selected is not none { selection.close(by_keyboard: true) }}
    >
      if selection.selected is some(at) { <Reasons at={at}/> } else { children() }
    </aside>
  } else if selection.selected is some(at) {
    <dialog.Sheet
      side={:bottom}
      id="reasons"
      aria-label="Reasons"
      on.keydown.escape.prevent={selection.close(by_keyboard: true)}
      on.close={selection.close(by_keyboard: false)}
    >
      <div class="reasons" tabindex="-1"><Reasons at={at}/></div>
    </dialog.Sheet>
  }
}

view Reasons(at: Size) {
  task start_at_top {
    restart on at

    Window.scroll("reasons", 0, 0)
  }

  entry = document.standard.entries[at]

  <header>
    <h2 id="reasons-title" tabindex="-1">
      if entry.is_clause() { "Clause {entry.number}" } else { {entry.title()} }
    </h2>
    if results.verdicts[at] is some(verdict) {
      <span class="verdict is-{verdict.name}">{verdict.label}</span>
    }
    <button
      class="ghost icon small"
      aria-label="Close the reasons"
      on.click={selection.close(by_keyboard: selection.is_keyboard(event))}
    >
      <Icon name={icons.x}/>
    </button>
  </header>
  if entry.is_clause() { <p class="quoted"><Prose text={entry.text}/></p> }
  for child in document.standard.links[at] if document.standard.entries[child].is_informative() {
    <Remark at={child} is_in_reasons={true}/>
  }
  if results.finding(at) is some(finding) {
    <Chain finding={finding}/>
    <OtherWays finding={finding}/>
    <Levers at={at}/>
  } else if entry.is_clause() {
    <Obstacles at={at}/>
    <Levers at={at}/>
  } else {
    <Contents heading={at}/>
  }
}

table lead_in(via: Via) -> Str {
  :start     => ""
  :parent    => "contains"
  :reference => "refers to"
}

view Chain(finding: Finding) {
  <h3>"Why it applies"</h3>
  <ol class="chain">
    for link in grounds.links_of(document.standard, finding.chain) {
      <li class="by-{link.via.name}">
        if link.via is not :start { <span class="lead-in">{lead_in(link.via)}</span> }
        <EntryWithFacts
          at={link.at}
          is_subject={link.at == finding.at}
          sentences={reasons.facts(document.standard, choices.product, link)}
        />
      </li>
    }
  </ol>
  if reasons.softening(document.standard, finding) is some(why) { <p class="fact">{why}</p> }
}

view Obstacles(at: Size) {
  <h3>"Why it doesn't apply"</h3>
  <ul class="obstacles">
    for obstacle in obstacles.find(document.standard, choices.product, at) {
      <li>
        <EntryWithFacts
          at={obstacle.at}
          is_subject={obstacle.at == at}
          sentences={reasons.objections(document.standard, choices.product, obstacle)}
        />
      </li>
    }
  </ul>
}

view EntryWithFacts(at: Size, is_subject: Bool, sentences: [Text]) {
  entry = document.standard.entries[at]

  <p class="entry">
    if is_subject {
      <b>"{entry.number}, this clause"</b>
    } else {
      <b><Citation at={at}/></b>
      " "
      <Prose text={entry.text}/>
    }
  </p>
  for i, sentence in sentences key i { <p class="fact">{sentence}</p> }
}

view Contents(heading: Size) {
  clauses = document.standard.clauses_under(heading)

  if reasons.scope(document.standard, heading) is some(scope) { <p class="fact">{scope}</p> }
  <h3>"Clauses that apply here: {results.count_applying(clauses)} of {clauses.size}"</h3>
  <div class="contents">
    for at in clauses { <ClauseRow at={at} is_in_reasons={true}/> }
  </div>
}
