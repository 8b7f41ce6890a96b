import ../draft/bundled
import ../draft/parser
import ../rules/shortlist
import ../samples { lamp, lamps, position }

test "every clause has a square of its own, inside its section's block" {
  standard = parser.parse(bundled.source)
  chart = lay_out(standard)
  expect Set.of(chart.centers.values()).size == 334
  for at, center in chart.centers {
    around = chart.blocks.filter(block => block.left < center.x < block.left + block.width)
    expect around.map(block => block.at) == [standard.lineage(at)[0]]
    expect 0 < center.y < rows * pitch and center.x < chart.width
  }
}

test "the jumps are the references that the chains follow" {
  var drawn = List<Text>()
  for jump in jumps(lamps(), shortlist.find(lamps(), lamp(["radio", "mains"]))) {
    drawn.push("{lamps().entries[jump.from].number}>{lamps().entries[jump.to].number}")
  }

  expect drawn == ["2.2>3.1.1", "2.1>3.1.2", "3.1.1>3.2", "4.1>A.1"]
}

test "an arc joins the middles of its two squares" {
  jump = Jump { from: position(lamps(), "2.2"), to: position(lamps(), "3.1.1") }
  expect lay_out(lamps()).arc(jump) == "M58 21 C58 -32 109 -32 109 7"
}

test "a name is wrapped, and then cut" {
  block = Block { at: 0, left: 0, width: 42 }
  expect block.name_lines("Power") == ["Power"]
  expect block.name_lines("Sight and sound") == ["Sight and", "sound"]
  expect block.name_lines("Électromagnétisme") == ["Électro…"]
}
