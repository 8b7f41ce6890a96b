// The figures for HD 4120 and for the lamps were worked out apart from this program.
import ../../draft/bundled
import ../../draft/parser
import ../../samples { edited, fans_source, small_source, with_spare_features }

fn figures_of(source: Str) -> Figures { of(parser.parse(bundled.source), parser.parse(source)) }

// A line for each fact, without the clauses' words.
fn lines(part: Part) -> List<Text> {
  var all = [part.lead] + part.classes.map(it => "{it.class} +{it.gaining} -{it.losing}")
  if part.remark is some(remark) { all.push(remark) }
  for list in part.lists {
    if list.items.is_empty() { all.push(list.if_empty) }
    for item in list.items {
      mark = item.mark.map(it => " ({it})") else ""
      for fact in item.facts {
        all.push("{item.number}{mark} {fact.text}{fact.simplest.map(it => " {it.name}") else ""}")
      }
    }
  }

  all
}

fn in_each_class(figures: Str) -> List<Text> {
  ["Simple sensor", "Lamp or switch", "Lock or valve", "Appliance", "Hub"].map(
    it => "{it} {figures}"
  )
}

fn usual_loose_ends(products: Str, stopped: Str) -> List<Text> {
  [
    "These cover {products} products.",
    "A.7.1 At most a recommendation.",
    "A.7.2 At most a recommendation.",
    "A.8.1 At most a recommendation.",
    "A.8.2 At most a recommendation.",
    "14.3.3 Its reference to 14.1.1 leads nowhere, for {stopped} products. Simple sensor + Replaceable battery + Rechargeable battery",
  ]
}

test "with no amendment there are only loose ends, and none is new" {
  expect of(parser.parse(bundled.source), none).parts.map(lines)
    == [usual_loose_ends("163,840", "8,192")]
}

test "a reference that becomes a pointer takes its section from all but hubs" {
  part = figures_of(samples.with_pointer()).parts[0]
  expect lines(part)
    == ["Verdicts change for 2,048 of 163,840 products."] + in_each_class("+0 -512")[..4] + [
      "Hub +0 -0",
      "6.4.2 Reworded, for 81,920 products. Simple sensor + Cloud service",
      "9.1.1 Obligation to left out, for 2,048 products. Simple sensor + Cloud service",
      "9.1.2 Obligation to left out, for 2,048 products. Simple sensor + Cloud service",
      "9.1.3 Obligation to left out, for 2,048 products. Simple sensor + Cloud service",
      "9.1.4 Recommendation to left out, for 2,048 products. Simple sensor + Cloud service",
    ]
}

test "a deleted clause comes last, a softened one comes once, and their tests are new loose ends" {
  var source =
    edited(bundled.source, "5.4.5 The product shall pass the surge test of [A.5.4].\n", "")
  source = edited(source, "accuracy shall be verified", "accuracy should be verified")
  [changes, loose] = figures_of(source).parts else panic("there should be two parts")
  expect lines(changes)
    == ["Verdicts change for 122,880 of 163,840 products."] + in_each_class("+0 -24,576") + [
      "13.2.6 Reworded, for 81,920 products. Simple sensor + Life-safety alarm",
      "13.2.6 Obligation to recommendation, for 81,920 products. Simple sensor + Life-safety alarm",
      "A.5.4.1 Obligation to left out, for 81,920 products. Simple sensor + Mains power",
      "A.5.4.2 Permission to left out, for 40,960 products. Simple sensor + Mains power",
      "A.9.1 Obligation to recommendation, for 81,920 products. Simple sensor + Life-safety alarm",
      "A.9.2 Obligation to recommendation, for 81,920 products. Simple sensor + Life-safety alarm",
      "5.4.5 (Deleted) Obligation to left out, for 81,920 products. Simple sensor + Mains power",
    ]
  expect changes.lists[0].items.size == 6
  expect lines(loose).filter(line => line.contains("(New)")) == [
    "A.5.4.1 (New) Applies to nobody.",
    "A.5.4.2 (New) Applies to nobody.",
    "A.9.1 (New) At most a recommendation.",
    "A.9.2 (New) At most a recommendation.",
  ]
  expect lines(loose).filter(line => not line.contains("(New)"))
    == usual_loose_ends("163,840", "8,192")
}

test "a note and a space change nothing, and a new figure is only a rewording" {
  var source = edited(bundled.source, "within hours", "within two hours")
  source = edited(source, "Edges and", "Edges  and")
  unchanged = ["Verdicts change for 0 of 163,840 products."] + in_each_class("+0 -0")
  expect lines(figures_of(source).parts[0])
    == unchanged + ["No clause is reworded or changes its verdict."]
  part = figures_of(edited(source, "0.5 W", "0.3 W")).parts[0]
  expect lines(part)
    == unchanged + ["5.5.1 Reworded, for 16,384 products. Simple sensor + Mains power"]
  item = part.lists[0].items[0]
  expect item.earlier_words == "The product shall draw no more than 0.5 W on standby."
  expect item.words == "The product shall draw no more than 0.3 W on standby."
}

test "a new class isn't compared, and a new feature is" {
  var source =
    edited(bundled.source, "\nfeature battery", "class toy | Toy | Is played with\nfeature battery")
  source = edited(source, "\n# 1 Scope", "feature solar | Solar panel | Power\n# 1 Scope")
  source = edited(source, "if recharge\n5.3.1", "if recharge or solar\n5.3.1")
  [changes, loose] = figures_of(source).parts.map(lines) else panic("there should be two parts")
  expect changes[..8]
    == ["Verdicts change for 81,920 of 327,680 products."] + in_each_class("+16,384 -0") + [
      "Not compared: Toy (added).",
      "4.3.1 Left out to obligation, for 24,576 products. Simple sensor + Solar panel",
    ]
  expect changes.has(
    "5.3.1 Left out to obligation, for 81,920 products. Simple sensor + Solar panel"
  )
  expect loose == usual_loose_ends("393,216", "16,384")
}

test "a dropped feature is still compared, and keeps its name" {
  changes = lines(figures_of(samples.without_displays()).parts[0])
  expect changes[0] == "Verdicts change for 81,920 of 163,840 products."
  expect changes.has(
    "11.2.1 (Deleted) Obligation to left out, for 81,920 products. Simple sensor + Display"
  )
  expect changes.has("A.3.2.1 Obligation to left out, for 6,144 products. Simple sensor + Display")
}

test "another draft has nothing to compare, and loose ends of which none is new" {
  (spare, products, first, second) = each((0, "8", "2", "5"), (16, "524,288", "131,072", "327,680"))
  expect figures_of(with_spare_features(fans_source, spare)).parts.map(lines) == [
    [
      "With no class in common, there's nothing to compare.",
      "Not compared: Lamp (added), Fan (added), Simple sensor (dropped), Lamp or switch (dropped), Lock or valve (dropped), Appliance (dropped), Hub (dropped).",
    ],
    [
      "These cover {products} products.",
      "A.1 At most a permission.",
      "A.2 Applies to nobody.",
      "A.3 Applies to nobody.",
      "1.1 Its reference to 2 leads nowhere, for {first} products. Lamp + Dimmer",
      "1.3 Its reference to 2.2 leads nowhere, for {second} products. Lamp, with no optional features",
    ],
  ]
}

test "over a million products are too many" {
  parts = figures_of(with_spare_features(fans_source, each(17, 70))).parts
  expect parts[0].lead.contains("nothing to compare") and lines(parts[1]) == [too_many]
  expect figures_of(with_spare_features(bundled.source, 3)).parts.map(lines)
    == [[Text(too_many)], [Text(too_many)]]
}

test "one part can have too many products while the other has figures" {
  source = with_spare_features(small_source("It shall glow.").replace("lamp |", "hub |"), 5)
  [changes, loose] = figures_of(source).parts.map(lines) else panic("there should be two parts")
  expect changes[0] == too_many
    and loose[..2] == ["These cover 32 products.", "A.1 (New) Applies to nobody."]
}

test "a class that becomes a feature, or the reverse, is only what each text says it is" {
  rules = "class lamp | Lamp | Glows\n# 1 General\n1.1 It shall relay.\nif hub"
  as_class = parser.parse("class hub | Hub | Relays\n{rules}")
  as_feature = parser.parse("feature hub | Relay | Extras\n{rules}")
  expect lines(of(as_class, as_feature).parts[0])[2..]
    == ["Not compared: Hub (dropped).", "1.1 Left out to obligation, for 1 product. Lamp + Relay"]
  expect lines(of(as_feature, as_class).parts[0])[2..]
    == ["Not compared: Hub (added).", "1.1 Obligation to left out, for 1 product. Lamp + Relay"]
}

test "wordings that differ only by their brackets are shown with them" {
  (linked, plain) = (small_source("It shall pass [A.1]."), small_source("It shall pass A.1."))
  item = of(parser.parse(linked), parser.parse(plain)).parts[0].lists[0].items[0]
  expect item.earlier_words == "It shall pass [A.1]." and item.words == "It shall pass A.1."
}

test "lists of loose ends say when they're empty" {
  expect lines(of(parser.parse(small_source("It shall pass [A.1].")), none).parts[0]) == [
    "These cover 1 product.",
    "There are none. Each clause has its full force for some product.",
    "There are none. Whenever a clause applies, its references bring in their targets.",
  ]
}
