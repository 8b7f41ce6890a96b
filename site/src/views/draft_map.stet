// The whole draft at a glance. It's a shortcut for the pointer, and the keyboard reaches the same
// clauses through the lists.
import ../draft/brackets
import ../reports/chart { Block, Point, pitch, rows }
import ../reports/reasons
import ../rules/shortlist { Finding }
import ../state/document
import ../state/layout
import ../state/preview
import ../state/results
import ../state/selection

const side = pitch - 2
const headroom = 60      // For the arcs.
const footroom = 38      // For the sections' names.
const least_width = 900  // Without this, a short draft would have huge squares.

live strip = chart.lay_out(document.standard)

pub view DraftMap() {
  <figure class="sheet" class.previewing={preview.shown is not none}>
    <div class="strip">
      <svg
        viewBox="-2 {-headroom} {max(@strip.width, least_width) + 4} {headroom + rows * pitch + footroom}"
        role="img"
        aria-label="A map of the draft, with a square for each clause"
      >
        for block in @strip.blocks { <BlockName block={block}/> }
        for at, center in @strip.centers { <Square at={at} center={center}/> }
        <g class="arcs"><Arcs findings={results.findings}/></g>
        if selection.selected is some(at) and results.finding(at) is some(finding) {
          <g class="arcs traced"><Arcs findings={[finding]}/></g>
        }
      </svg>
    </div>
    <figcaption><Caption/></figcaption>
  </figure>
}

view Square(at: Size, center: Point) {
  entry = document.standard.entries[at]
  verdict = results.verdicts[at] else return

  <rect
    role="presentation"
    class="is-{verdict.name}"
    class.selected={selection.selected == at}
    class.would-add={preview.shown is some(shown) and shown.impact.added.has(at)}
    class.would-lift={preview.shown is some(shown) and shown.impact.lifted.has(at)}
    x={center.x - side / 2}
    y={center.y - side / 2}
    width={side}
    height={side}
    rx="2"
    data-square={entry.number}
    data-tip="{entry.number} · {verdict.label} · {brackets.plain(entry.text)}"
    on.click={selection.select(at, event, from: selection.row_id(entry.number))}
  />
}

view Arcs(findings: [Finding]) {
  for jump in chart.jumps(document.standard, findings) key "{jump.from} {jump.to}" {
    if @strip.arc(jump) is some(arc) { <path d={arc}/> }
  }
}

view BlockName(block: Block) {
  entry = document.standard.entries[block.at]

  <g
    role="presentation"
    data-tip={entry.title()}
    on.click={selection.select(block.at, event, from: selection.row_id(entry.number))}
  >
    <text class="block-number" x={block.left + 1} y={rows * pitch + 12}>{entry.number}</text>
    for i, line in block.name_lines(entry.text) key i {
      <text x={block.left + 1} y={rows * pitch + 24 + i * 10}>{line}</text>
    }
  </g>
}

view Caption() {
  if preview.shown is some(shown) {
    (added, lifted) = (shown.impact.added.size, shown.impact.lifted.size)
    <strong>
      "Ticking “{reasons.label(document.standard.preface, shown.feature)}” would add "
      {added.with_noun("obligation", "obligations")}
      if lifted > 0 { " (solid) and lift {lifted} (dashed)" }
      "."
    </strong>
  } else {
    "Each square is a clause, and each arc a reference that brings one in. "
    if layout.is_phone {
      "Swipe to see the rest."
    } else {
      "Point at an unticked feature to see what it would add."
    }
  }
}
