// Puts a chain of reasons into words, or else what stands in a clause's way.
import ../rules/grounds { Link, Via, links_of }
import ../rules/obstacles { Obstacle }
import ../rules/product { Product }
import ../rules/shortlist { Finding }
import ../rules/standard { Preface, Standard }

// The names of the choices that a chain rests on. One with no conditions holds for every class, and
// so rests on the class that was chosen.
pub fn choices(standard: Standard, product: Product, chain: [Size]) -> List<Text> {
  ids = Set.of(grounds.choices(standard, product, chain))
  if ids.is_empty() { return [label(standard.preface, product.class)] }
  var labels = List<Text>()
  for id in ids { labels.push(label(standard.preface, id)) }
  labels
}

// A chain on one line, such as "Radio: 2 › 2.1 → 3.1". An arrow is a reference.
pub fn summary(standard: Standard, product: Product, chain: [Size]) -> Text {
  "{choices(standard, product, chain).join(", ")}: {route(standard, chain)}"
}

pub fn route(standard: Standard, chain: [Size]) -> Text {
  links_of(standard, chain).map(link => sign(link.via) + standard.entries[link.at].number).join("")
}

table sign(via: Via) -> Str {
  :start     => ""
  :parent    => " › "
  :reference => " → "
}

// The sentences that tie one link to the person's choices.
pub fn facts(standard: Standard, product: Product, link: Link) -> List<Text> {
  entry = standard.entries[link.at]
  var sentences = List<Text>()
  if link.via is :start and entry.conditions.is_empty() {
    sentences.push("It covers every class, and you chose {quoted(standard, [product.class], "")}.")
  }

  for id in grounds.met_by(standard, product, link) {
    verb = if id == product.class { "chose" } else { "ticked" }
    sentences.push("You {verb} {quoted(standard, [id], "")}.")
  }

  for section in grounds.passed_by(standard, product, link) {
    audience = unmet_conditions(standard, product, section)
    sentences.push(
      "Section {standard.entries[section].number} is written for {audience}, but the reference reaches into it."
    )
  }

  for ids in entry.exceptions {
    sentences.push("Its exception for {quoted(standard, ids, " with ")} doesn't fit your product.")
  }

  sentences
}

// Says why a clause is listed as weaker than it's worded, if it is.
pub fn softening(standard: Standard, finding: Finding) -> Text? {
  :clause(own) = standard.entries[finding.at].kind else return none
  if own == finding.force { return none }
  weakest = try finding.chain.first_where(at => standard.entries[at].kind == :clause(finding.force))
  "It says “{own.verb}”, but is reached through {standard.entries[weakest].number}, which only says “{finding.force.verb}”."
}

pub fn objections(standard: Standard, product: Product, obstacle: Obstacle) -> List<Text> {
  entry = standard.entries[obstacle.at]
  var sentences = List<Text>()
  if obstacle.is_for_others {
    sentences.push("It's only for {unmet_conditions(standard, product, obstacle.at)}.")
  }

  for ids in entry.exceptions {
    if not ids.all(id => product.has(id)) { continue }
    sentences.push("Its exception for {quoted(standard, ids, " with ")} lets your product off.")
  }

  if obstacle.awaits_reference {
    sentences.push("It applies only as far as a reference brings it in.")
  }

  sentences
}

// An entry's own conditions and exceptions, whatever the product.
pub fn scope(standard: Standard, at: Size) -> Text? {
  entry = standard.entries[at]
  var sentences = List<Text>()
  if entry.is_by_reference { sentences.push("Only by reference.") }
  if not entry.conditions.is_empty() {
    sentences.push("Only for {audience_of(standard, entry.conditions)}.")
  }

  for ids in entry.exceptions { sentences.push("Not for {quoted(standard, ids, " with ")}.") }
  if sentences.is_empty() { none } else { sentences.join(" ") }
}

fn unmet_conditions(standard: Standard, product: Product, at: Size) -> Text {
  audience_of(
    standard,
    standard.entries[at].conditions.filter(ids => not ids.any(id => product.has(id))),
  )
}

fn audience_of(standard: Standard, conditions: [List<Text>]) -> Text {
  conditions.map(ids => quoted(standard, ids, " or ")).join(", with ")
}

fn quoted(standard: Standard, ids: [Text], separator: Str) -> Text {
  ids.map(id => "“{label(standard.preface, id)}”").join(separator)
}

// A product by the names of its choices, as in "Lamp + Radio".
pub fn describe(preface: Preface, product: Product) -> Text {
  class = label(preface, product.class)
  if product.features.is_empty() { return "{class}, with no optional features" }
  "{class} + {product.features.map(id => label(preface, id)).join(" + ")}"
}

pub fn label(preface: Preface, id: Str) -> Text {
  preface.label(id) else panic("drafts and products only name ids that are declared")
}
