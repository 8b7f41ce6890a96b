// What a person has chosen. A draft's conditions name classes and features alike, by their ids.
pub data Product { class: Text, features: List<Text> = [] }

pub fn Product.has(self, id: Str) -> Bool {
  @class == id or @features.any(feature => feature == id)
}

// The same product, with one feature ticked or unticked.
pub fn Product.toggled(self, feature: Str) -> Product {
  claim result.class == @class
  claim every id: Text {
    result.features.has(id) == (@features.has(id) != (id == feature))
  }

  var features = @features.filter(other => other != feature)
  if @features.all(other => other != feature) { features.push(feature) }
  Product { class: @class, features }
}

test "toggling a feature leaves the class and the other features alone" {
  product = Product { class: "sensor", features: ["radio"] }
  expect product.toggled("mains") == Product { class: "sensor", features: ["radio", "mains"] }
  expect product.toggled("radio") == Product { class: "sensor" }
  expect product.has("sensor") and product.has("radio") and not product.has("mains")
}
