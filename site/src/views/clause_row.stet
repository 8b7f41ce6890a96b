// A clause in a list, with its chain of reasons on one line.
import ../draft/brackets
import ../reports/reasons
import ../rules/shortlist { Finding }
import ../state/choices
import ../state/document
import ../state/results
import ../state/selection

pub view ClauseRow(at: Size, is_in_reasons: Bool = false) {
  entry = document.standard.entries[at]
  verdict = results.verdicts[at] else return
  id = if is_in_reasons { none } else { some(selection.row_id(entry.number)) }

  <div
    class="clause is-{verdict.name}"
    class.selected={selection.selected == at}
    data-clause={entry.number}
  >
    <button
      id={id}
      class="plain numeral"
      aria-label="Reasons for {entry.number}"
      on.click={selection.select(at, event, from: id)}
    >
      {entry.number}
    </button>
    <p class="words">{brackets.plain(entry.text)}</p>
    if results.finding(at) is some(finding) { <Trail finding={finding}/> }
  </div>
}

view Trail(finding: Finding) {
  <p class="trail">
    for i, choice in reasons.choices(document.standard, choices.product, finding.chain) key i {
      <span class="origin">{choice}</span>
      " "
    }
    <span>{reasons.route(document.standard, finding.chain)}</span>
  </p>
  if reasons.softening(document.standard, finding) is some(why) { <p class="softened">{why}</p> }
}
