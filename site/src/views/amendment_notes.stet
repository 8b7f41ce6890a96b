// What's shown beside the editor.
import extra/data_table
import ../reports/one_product_comparison
import ../reports/reasons
import ../rules/standard { Standard }
import ../state/choices
import ../state/document

// A draft that lacks one of the person's choices is judged for another product.
fn name_in(standard: Standard) -> Text {
  "“{reasons.describe(standard.preface, choices.product_in(standard.preface))}”"
}

fn has_stand_in(standard: Standard) -> Bool { name_in(standard) != name_in(document.standard) }

pub view Effect(proposal: Standard) {
  live before =
    one_product_comparison.outcome(document.original, choices.product_in(document.original.preface))
  live after = one_product_comparison.outcome(proposal, choices.product_in(proposal.preface))
  live rows = one_product_comparison.between(@before, @after)
  live columns = [
    data_table.column("number", "Clause", sortable: false, width: 76),
    data_table.column("before", "Original"),
    data_table.column("after", "Amended"),
  ]
  live table = data_table.table(@rows, change => change.number, @columns, is_paged: false)

  <p id="effect" role="status">
    "With this text {if has_stand_in(proposal) { name_in(proposal) } else { "your product" }} has "
    <strong>
      {@after.count((_, verdict) => verdict is :obligation).with_noun("obligation", "obligations")}
    </strong>
    ", against {@before.count((_, verdict) => verdict is :obligation)}"
    if has_stand_in(proposal) or has_stand_in(document.original) {
      " for {name_in(document.original)}"
    }
    " in the original."
  </p>
  if not @rows.is_empty() {
    <data_table.Table
      table={@table}
      label="Clauses whose verdicts change"
      cards={false}
      style.max-height="16rem"
    />
  }
}

const notation = [
  ("# 5.2 Title", "A heading"),
  ("5.2.1 It shall…", "A clause, with shall, should or may"),
  ("if hub or radio", "A condition on what's above"),
  ("unless hub and mains", "An exception to what's above"),
  ("only by reference", "It waits for a reference"),
  ("[7.5]", "A reference, which brings 7.5 in"),
  ("[see 7.5]", "A pointer, which doesn't"),
  ("NOTE, EXAMPLE", "A line that binds nobody"),
]

pub view Notation() {
  <dl aria-label="Notation">
    for (sample, meaning) in notation key sample {
      <dt><code>{sample}</code></dt>
      <dd>{meaning}</dd>
    }
  </dl>
}
