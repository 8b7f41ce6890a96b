import ../draft/parser
import ../generated
import ../rules/shortlist
import ../samples { edited, lamp, lamps, position, relays, relays_source }

fn finding_for(number: Str, product: Product, standard: Standard = lamps()) -> Finding {
  shortlist.find(standard, product).first_where(finding => finding.at == position(standard, number))
    else panic("the clause should apply")
}

fn told(number: Str, product: Product, standard: Standard = lamps()) -> List<List<Text>> {
  chain = finding_for(number, product, standard: standard).chain
  links_of(standard, chain).map(link => facts(standard, product, link))
}

fn kept_out(number: Str, product: Product, standard: Standard = lamps()) -> List<Text> {
  found = obstacles.find(standard, product, position(standard, number))
  found.map(
    obstacle => "{standard.entries[obstacle.at].number}: {objections(standard, product, obstacle).join(" ")}"
  )
}

test "a summary names just the choices that its chain needs" {
  product = lamp(["radio", "mains"])
  expect summary(lamps(), product, finding_for("3.1.2", product).chain)
    == "Radio, Mains: 2 › 2.1 → 3.1 › 3.1.2"
  expect summary(lamps(), product, finding_for("1.1", product).chain) == "Lamp: 1 › 1.1"
}

test "a general clause leads back to the class, and mentions the exception that it escapes" {
  expect told("1.4", lamp()) == [
    ["It covers every class, and you chose “Lamp”."],
    ["Its exception for “Mains” doesn't fit your product."],
  ]
  expect told("3.3", Product { class: "hub" }) == [
    ["You chose “Hub”.", "Its exception for “Lamp” with “Battery” doesn't fit your product."],
    [],
  ]
}

test "a reference says which heading's condition it passes" {
  expect told("3.1.1", lamp(["radio"])) == [
    ["You ticked “Radio”."],
    [],
    ["Section 3 is written for “Hub”, but the reference reaches into it."],
  ]
}

test "a reference to a heading says that it passes that heading's own condition" {
  expect told("2.2", lamp(["mains"]), standard: relays()) == [
    ["It covers every class, and you chose “Lamp”."],
    [],
    [
      "Section 2 is written for “Hub”, but the reference reaches into it.",
      "Its exception for “Battery” doesn't fit your product.",
    ],
    ["You ticked “Mains”."],
  ]
}

test "a chain doesn't rest on the conditions of a heading that it refers to" {
  standard = parser.parse(
    edited(relays_source, "unless battery", each("if mains", "if mains\nonly by reference"))
  )
  product = lamp(["mains"])
  expect summary(standard, product, finding_for("2.1", product, standard: standard).chain)
    == "Lamp: 1 › 1.1 → 2 › 2.1"
  expect told("2.1", product, standard: standard)[2]
    == ["Section 2 is written for “Hub”, but the reference reaches into it."]
}

test "a chain rests on the conditions of a clause that it refers to" {
  standard = parser.parse(edited(relays_source, "meet [2]", "meet [2.2]"))
  product = lamp(["mains"])
  expect summary(standard, product, finding_for("2.2", product, standard: standard).chain)
    == "Mains: 1 › 1.1 → 2.2"
}

test "a softened clause names the weak link" {
  expect softening(lamps(), finding_for("A.1", lamp()))
    == "It says “shall”, but is reached through 1.2, which only says “should”."
  expect softening(lamps(), finding_for("1.2", lamp())) is none
}

test "a duty that comes with a permission stays a permission, and says why" {
  standard =
    parser.parse(edited(relays_source, "shall meet [2].", "may have a relay that meets [2]."))
  finding = finding_for("2.1", lamp(), standard: standard)
  expect finding.force == :permission
  expect softening(standard, finding)
    == "It says “shall”, but is reached through 1.1, which only says “may”."
}

test "obstacles are conditions, exceptions and the lack of a reference" {
  expect kept_out("3.1.2", lamp()) == ["3: It's only for “Hub”.", "3.1.2: It's only for “Mains”."]
  expect kept_out("1.4", lamp(["mains"]))
    == ["1.4: Its exception for “Mains” lets your product off."]
  expect kept_out("B.1", lamp()) == ["B: It applies only as far as a reference brings it in."]
}

test "a condition that a reference has passed isn't an obstacle" {
  expect kept_out("3.1.2", lamp(["radio"])) == ["3.1.2: It's only for “Mains”."]
}

test "under a heading that's referred to, only the conditions further down are obstacles" {
  expect kept_out("2.2", lamp(), standard: relays()) == ["2.2: It's only for “Mains”."]
  expect kept_out("2.3.1", lamp(), standard: relays()) == ["2.3: It's only for “Hub”."]
}

test "a reference to a clause passes the headings over it, so only its own condition is blamed" {
  standard = parser.parse(edited(relays_source, "meet [2]", "meet [2.2]"))
  expect kept_out("2.2", lamp(), standard: standard) == ["2.2: It's only for “Mains”."]
  expect kept_out("2.1", lamp(), standard: standard) == ["2: It's only for “Hub”."]
  expect kept_out("2.2", lamp(["mains", "battery"]), standard: standard)
    == ["2: Its exception for “Battery” lets your product off."]
}

test "a section that has its reference isn't said to be waiting for one" {
  standard =
    parser.parse(edited(relays_source, "unless battery", "unless battery\nonly by reference"))
  expect kept_out("2.1", lamp(["battery"]), standard: standard)
    == ["2: Its exception for “Battery” lets your product off."]
}

test "where an exception stops a reference, the conditions that it passes aren't blamed" {
  excepted = "2: Its exception for “Battery” lets your product off."
  expect kept_out("2.1", lamp(["battery"]), standard: relays()) == [excepted]
  expect kept_out("2.3.1", lamp(["battery"]), standard: relays())
    == [excepted, "2.3: It's only for “Hub”."]
  standard = parser.parse(edited(relays_source, "meet [2]", "meet [2.3]"))
  expect kept_out("2.3.1", lamp(["battery"]), standard: standard) == [excepted]
}

test "a reference from a clause that doesn't apply passes nothing" {
  standard = parser.parse(edited(relays_source, "meet [2]", "meet [see 2]"))
  expect kept_out("2.1", lamp(), standard: standard) == ["2: It's only for “Hub”."]
}

test "a clause has an obstacle exactly when it isn't listed" {
  standard = if each(true, false) { lamps() } else { relays() }
  features = [each("", "radio"), each("", "mains"), each("", "battery")].filter(id => id != "")
  product = Product { class: each("lamp", "hub"), features: features.map(id => Text(id)) }
  listed = shortlist.find(standard, product).map(finding => finding.at)
  for at, entry in standard.entries {
    if entry.is_clause() {
      expect obstacles.find(standard, product, at).is_empty() == listed.has(at)
    }
  }
}

// These read the sentences back, as a person would, and check them against a generated draft.

fn ids_in(phrase: Str, separator: Str) -> List<Text> {
  phrase.split_text(separator).map(it => it.replace("“", "").replace("”", "").lower_ascii())
}

fn inner(sentence: Str, start: Str, end: Str) -> Str? {
  (try sentence.strip_prefix(start)).strip_suffix(end)
}

fn is_audience(phrase: Str, conditions: [List<Text>], product: Product) -> Bool {
  phrase.split_text(", with ").map(it => ids_in(it, " or "))
    == conditions.filter(ids => ids.all(id => not product.has(id)))
}

fn is_over(section: Str, number: Str) -> Bool { "{number}.".starts_with("{section}.") }

test "in any draft, a route's signs are borne out by the text" (seed: u32, pick: u8) {
  (standard, product) = (generated.draft(seed), generated.product(pick))
  for finding in shortlist.find(standard, product) {
    line = route(standard, finding.chain)
    parts = line.words().list()
    expect not parts[0].has('.') and parts.last() == standard.entries[finding.at].number
    for i in 1..parts.size by 2 {
      (from, to) = (parts[i - 1], parts[i + 1])
      if parts[i] == "→" {
        expect standard.entries[position(standard, from)].text.contains("[{to}]")
      } else {
        expect parts[i] == "›" and to.cut_last('.').0 == from
      }
    }
  }
}

test "in any draft, a chain's sentences are true, and leave no condition out" (
  seed: u32,
  pick: u8,
) {
  (standard, product) = (generated.draft(seed), generated.product(pick))
  for finding in shortlist.find(standard, product) {
    var named = Set<Text>(), passed = List<Text>()
    for link in links_of(standard, finding.chain) {
      entry = standard.entries[link.at]
      var escaped = List<List<Text>>()
      for sentence in facts(standard, product, link) {
        if inner(sentence, "You ticked “", "”.") is some(name) {
          expect product.features.has(name.lower_ascii())
          named.add(name)
        } else if inner(sentence, "You chose “", "”.") is some(name) {
          expect product.class == name.lower_ascii()
          named.add(name)
        } else if inner(sentence, "Its exception for ", " doesn't fit your product.")
            is some(names) {
          expect ids_in(names, " with ").any(id => not product.has(id))
          escaped.push(ids_in(names, " with "))
        } else if inner(sentence, "Section ", ", but the reference reaches into it.")
            is some(rest) {
          (number, some(audience)) =
            rest.cut_text(" is written for ") else panic("it says for whom")
          expect link.via is :reference and is_over(number, entry.number)
          expect is_audience(
            audience,
            standard.entries[position(standard, number)].conditions,
            product,
          )
          passed.push(number)
        } else {
          expect sentence == "It covers every class, and you chose “{product.class.upper_ascii()}”."
          expect entry.parent is none and entry.conditions.is_empty()
        }
      }

      expect escaped == entry.exceptions
    }

    // The list's one line names the same choices as the panel.
    if named.is_empty() { named.add(product.class.upper_ascii()) }
    expect Set.of(choices(standard, product, finding.chain)) == named

    // Each condition over the clause is either met or said to be passed.
    for above in standard.entries {
      if is_over(above.number, standard.entries[finding.at].number) {
        expect above.covers(product) or passed.has(above.number)
      }
    }
  }
}

test "in any draft, a softened clause names a weak link on its chain" (seed: u32, pick: u8) {
  (standard, product) = (generated.draft(seed), generated.product(pick))
  for finding in shortlist.find(standard, product) {
    entry = standard.entries[finding.at]
    if entry.kind == :clause(finding.force) {
      expect softening(standard, finding) is none
      continue
    }

    start = "It says “{entry.text.words().list()[1]}”, but is reached through "
    sentence = softening(standard, finding) else panic("it's listed as weaker than it's worded")
    number = inner(sentence, start, ", which only says “{finding.force.verb}”.")
      else panic("it names both verbs")
    expect finding.chain.has(position(standard, number))
    expect standard.entries[position(standard, number)].text.starts_with("It {finding.force.verb}")
  }
}

test "in any draft, an obstacle's sentences give each of its causes" (seed: u32, pick: u8) {
  (standard, product) = (generated.draft(seed), generated.product(pick))
  for obstacle in standard.clauses().flat_map(at => obstacles.find(standard, product, at)) {
    entry = standard.entries[obstacle.at]
    var heard = Obstacle {
      at: obstacle.at,
      is_for_others: false,
      lets_off: false,
      awaits_reference: false,
    }

    for sentence in objections(standard, product, obstacle) {
      if inner(sentence, "It's only for ", ".") is some(audience) {
        expect is_audience(audience, entry.conditions, product)
        heard.is_for_others = true
      } else if inner(sentence, "Its exception for ", " lets your product off.") is some(names) {
        ids = ids_in(names, " with ")
        expect entry.exceptions.has(ids) and ids.all(id => product.has(id))
        heard.lets_off = true
      } else {
        expect sentence == "It applies only as far as a reference brings it in."
        heard.awaits_reference = true
      }
    }

    expect heard == obstacle
  }
}
