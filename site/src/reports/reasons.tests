import ../rules/shortlist
import ../samples { lamp, lamps, position }

fn finding_for(number: Str, product: Product) -> Finding {
  shortlist.find(lamps(), product).first_where(finding => finding.at == position(lamps(), number))
    else panic("the clause should apply")
}

fn told(number: Str, product: Product) -> List<List<Text>> {
  steps(lamps(), finding_for(number, product).chain).map(step => facts(lamps(), product, step))
}

fn kept_out(number: Str, product: Product) -> List<Text> {
  found = obstacles(lamps(), product, position(lamps(), number))
  found.map(obstacle => "{lamps().entries[obstacle.at].number}: {obstacle.sentences.join(" ")}")
}

test "a summary names just the choices that its chain needs" {
  product = lamp(["radio", "mains"])
  expect summary(lamps(), product, finding_for("3.1.2", product).chain)
    == "Radio, Mains: 2 › 2.1 → 3.1 › 3.1.2"
  expect summary(lamps(), product, finding_for("1.1", product).chain) == "Lamp: 1 › 1.1"
}

test "a general clause leads back to the class, and mentions the exception that it escapes" {
  expect told("1.4", lamp()) == [
    ["It covers every class, and you chose “Lamp”."],
    ["Its exception for “Mains” doesn't fit your product."],
  ]
  expect told("3.3", Product { class: "hub" }) == [
    ["You chose “Hub”.", "Its exception for “Lamp” with “Battery” doesn't fit your product."],
    [],
  ]
}

test "a reference says which heading's condition it passes" {
  expect told("3.1.1", lamp(["radio"])) == [
    ["You ticked “Radio”."],
    [],
    ["Section 3 is written for “Hub”, but the reference reaches into it."],
  ]
}

test "a softened clause names the weak link" {
  expect softening(lamps(), finding_for("A.1", lamp()))
    == "It says “shall”, but is reached through 1.2, which only says “should”."
  expect softening(lamps(), finding_for("1.2", lamp())) is none
}

test "obstacles are conditions, exceptions and the lack of a reference" {
  expect kept_out("3.1.2", lamp()) == ["3: It's only for “Hub”.", "3.1.2: It's only for “Mains”."]
  expect kept_out("1.4", lamp(["mains"]))
    == ["1.4: Its exception for “Mains” lets your product off."]
  expect kept_out("B.1", lamp()) == ["B: It applies only as far as a reference brings it in."]
}

test "a condition that a reference has passed isn't an obstacle" {
  expect kept_out("3.1.2", lamp(["radio"])) == ["3.1.2: It's only for “Mains”."]
}

test "a clause has an obstacle exactly when it isn't listed" {
  standard = lamps()
  features = [each("", "radio"), each("", "mains"), each("", "battery")].filter(id => id != "")
  product = Product { class: each("lamp", "hub"), features: features.map(id => Text(id)) }
  listed = shortlist.find(standard, product).map(finding => finding.at)
  for at, entry in standard.entries {
    if entry.is_clause() {
      expect obstacles(standard, product, at).is_empty() == listed.has(at)
    }
  }
}
