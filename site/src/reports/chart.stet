// Lays a whole draft out as a strip, with a block for each top section and a square for each
// clause.
import ../rules/shortlist { Finding }
import ../rules/standard { Standard }
import ./listing

pub const rows = 6
pub const pitch = 14     // From the middle of one square to the middle of the next.
const gap = 9            // Between two blocks.
const least_columns = 3  // This leaves room for a short section's name.
const letter_width = 5

pub data Point { x: Int, y: Int }
pub data Block { key at: Size, left: Int, width: Int }
pub data Chart { blocks: List<Block> = [], centers: Map<Size, Point> = Map(), width: Int = 0 }

// Squares run down each column in reading order.
pub fn lay_out(standard: Standard) -> Chart {
  var chart = Chart {}
  for section in listing.sections(standard, standard.clauses()) {
    left = if chart.blocks.is_empty() { 0 } else { chart.width + gap }
    for i, at in section.clauses {
      chart.centers[at] = Point {
        x: left + i / rows * pitch + pitch / 2,
        y: i % rows * pitch + pitch / 2,
      }
    }

    width = max(Int(section.clauses.size).ceil_div(rows), least_columns) * pitch
    chart.blocks.push(Block { at: section.at, left, width })
    chart.width = left + width
  }

  chart
}

// A section's name on one or two lines, cut short if it still doesn't fit under its block.
pub fn Block.name_lines(self, name: Str) -> List<Text> {
  room = (@width + gap) / letter_width
  if name.size <= room { return [name] }
  var lines: List<Text> = [name]
  if name.first_bytes(room + 1).find_last(' ') is some(space) {
    lines = [name[..space], name[space + 1..]]
  }

  lines.map(line => if line.size <= room { line } else { "{line.first_bytes(room - 2)}…" })
}

pub data Jump { from: Size, to: Size }

// The references in these findings' chains, each once. A heading has no square, so a reference to
// one lands on the next clause in the chain.
pub fn jumps(standard: Standard, findings: [Finding]) -> Set<Jump> {
  var found = Set<Jump>()
  for finding in findings {
    clauses = finding.chain.filter(at => standard.entries[at].is_clause())
    for i in 1..clauses.size { found.add(Jump { from: clauses[i - 1], to: clauses[i] }) }
  }

  found
}

// The SVG path of a jump. A longer one rises higher over the strip.
pub fn Chart.arc(self, jump: Jump) -> Text? {
  (from, to) = (try @centers.get(jump.from), try @centers.get(jump.to))
  top = -22 - 60 * (to.x - from.x).abs() / @width
  "M{from.x} {from.y} C{from.x} {top} {to.x} {top} {to.x} {to.y}"
}
