// The parts of the reasons panel that look beyond one chain.
import ../reports/insights
import ../reports/listing { Verdict }
import ../reports/reasons
import ../rules/shortlist { Finding }
import ../state/choices
import ../state/document
import ../state/results
import ../state/selection
import ./prose { Citation }

pub view Welcome() {
  <h2>"Why does that apply to us?"</h2>
  <p class="muted">
    "Pick any clause to follow its reasons back to your choices. In a chain, › goes down through a heading, and → follows a reference."
  </p>
  <EasyToMiss/>
}

view EasyToMiss() {
  picks = insights.easy_to_miss(document.standard, results.findings, 4)

  if picks.is_empty() { return }

  <h3>"Obligations that are easy to miss"</h3>
  for at in picks { <Question at={at}/> }
}

view Question(at: Size) {
  finding = results.finding(at) else return
  heading = document.standard.entries[at].parent else return
  origin = reasons.choices(document.standard, choices.product, finding.chain).join("” with “")
  distance = insights.count_references(document.standard, finding)
  id: HtmlName = "question-{at}"

  <button id={id} class="plain question" on.click={selection.select(at, event, from: id)}>
    <span>"How does “{origin}” lead to {document.standard.entries[heading].title()}?"</span>
    " "
    <small>"{distance.with_noun("reference", "references")} away"</small>
  </button>
}

pub view OtherWays(finding: Finding) {
  others = insights.other_referrers(document.standard, choices.product, results.findings, finding)

  if not others.is_empty() {
    <h3>"Reached several ways, listed once"</h3>
    <p id="other-ways">
      "It's also reached from "
      for i, at in others key at {
        if i > 0 { ", " }
        <Citation at={at}/>
      }
      "."
    </p>
  }
  if insights.circle(document.standard, choices.product, finding.at) is some(circle) {
    <h3>"In a circle of references"</h3>
    <p id="circle">{reasons.route(document.standard, circle)}</p>
  }
}

table outcome(verdict: Verdict) -> Str {
  :obligation     => "make it an obligation"
  :recommendation => "make it a recommendation"
  :permission     => "make it a permission"
  :excluded       => "leave it out"
}

pub view Levers(at: Size) {
  levers = insights.levers(document.standard, choices.product, at)

  <h3>"What would change that"</h3>
  for lever in levers key lever.feature.id {
    verb = if choices.product.has(lever.feature.id) { "Untick" } else { "Tick" }
    <p class="lever">
      <button class="link" on.click={choices.toggle(lever.feature.id)}>
        "{verb} “{lever.feature.label}”"
      </button>
      " to {outcome(lever.verdict)}."
    </p>
  }
  if levers.is_empty() { <p class="muted">"No single tick or untick would."</p> }
}
