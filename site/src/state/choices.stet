// The person's choices are kept in the address, so Back undoes them and a link shares them.
import router
import ../rules/product { Product }
import ../rules/standard { Preface }
import ./document

// A first visit opens on a small, simple device.
const first_class = "sensor"
const first_features = "battery,radio"

pub live product = product_in(document.standard.preface)

// Anything that the address names and the draft doesn't have is left out.
pub fn product_in(preface: Preface) -> Product {
  wanted = router.query("class") else first_class
  class = preface.classes.first_where(it => it.id == wanted) else preface.classes[0]
  named =
    router.query("with") else (if router.query("class") is none { first_features } else { "" })
  features = preface.features.map(it => it.id).filter(id => named.split(',').any(it => it == id))
  Product { class: class.id, features }
}

// The address that `product_in` reads this product from.
pub fn address_of(chosen: Product) -> Href {
  "?class={chosen.class}&with={chosen.features.join(",")}"
}

pub fn choose_class(class: Str) { go_to(Product { ..@product, class }) }

pub fn toggle(feature: Str) { go_to(@product.toggled(feature)) }

pub fn untick_all() { go_to(Product { class: @product.class }) }

fn go_to(next: Product) { router.step(router.with_current_query(address_of(next))) }
