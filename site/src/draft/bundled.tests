import ../rules/product { Product }
import ../rules/shortlist
import ./parser

test "the draft has several hundred clauses" {
  expect parser.parse(source).entries.count(entry => entry.is_clause()) >= 300
}

test "all but four clauses apply to some product as firmly as they're worded" {
  standard = parser.parse(source)
  ids = standard.preface.features.map(feature => feature.id)
  selections: List<List<Text>> = [
    [],
    ["mains"],
    ["mains", "battery", "radio", "cloud", "camera", "children"],
    ids,
  ]
  var applied = Set<Size>()
  for class in standard.preface.classes {
    for features in selections {
      for finding in shortlist.find(standard, Product { class: class.id, features }) {
        if standard.entries[finding.at].kind == :clause(finding.force) { applied.add(finding.at) }
      }
    }
  }

  var weaker = List<Text>()
  for at, entry in standard.entries {
    if entry.is_clause() and not applied.has(at) { weaker.push(entry.number) }
  }

  // The draft only ever recommends its tests of range and of robustness.
  expect weaker == ["A.7.1", "A.7.2", "A.8.1", "A.8.2"]
}

test "a life-safety alarm has to meet 11.3, though that's written for other classes" {
  standard = parser.parse(source)
  alarm = Product { class: "sensor", features: ["battery", "radio", "alarm"] }
  listed = shortlist.find(standard, alarm)
    .map(finding => "{standard.entries[finding.at].number} {finding.force.name}")
  expect listed.filter(line => line.starts_with("11.3."))
    == ["11.3.1 obligation", "11.3.2 obligation", "11.3.3 recommendation"]
}
