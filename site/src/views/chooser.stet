// Where a person describes their product.
import icons { Icon }
import widgets/dialog
import ../rules/impact { Impact }
import ../rules/standard { Class, Feature }
import ../state/choices
import ../state/document
import ../state/preview
import ../state/results

pub view Chooser() {
  preface = document.standard.preface

  <aside aria-label="Your product">
    <fieldset>
      <legend><h2>"Product class"</h2></legend>
      <p>"With the obligations that each has, given your ticks"</p>
      for class in preface.classes {
        <ClassChoice choice={class}/>
      }
    </fieldset>
    <header>
      <h2>"Optional features"</h2>
      <button
        class="link"
        disabled={choices.product.features.is_empty()}
        on.click={choices.untick_all()}
      >
        "Untick all"
      </button>
      <p>"With the obligations that each would add"</p>
    </header>
    for group in Set.of(preface.features.map(feature => feature.group)) {
      <fieldset>
        <legend>{group}</legend>
        for feature in preface.features if feature.group == group {
          <FeatureChoice feature={feature}/>
        }
      </fieldset>
    }
  </aside>
}

// A phone has no room for the chooser beside the lists.
pub view ChooserButton() {
  var is_open = false

  total = results.clauses(:obligation).size.with_noun("obligation", "obligations")

  <button class="opener" on.click={@is_open = true}>
    <Icon name={icons.sliders_horizontal}/>"Change product"
  </button>
  if @is_open {
    <dialog.Sheet side={:bottom} aria-label="Change product" on.close={@is_open = false}>
      <Chooser/>
      <button class="primary done" on.click={@is_open = false}>"Done: {total}"</button>
    </dialog.Sheet>
  }
}

view ClassChoice(choice: Class) {
  <label class="choice">
    <input
      type="radio"
      name="class"
      aria-describedby="total-{choice.id}"
      aria-label={choice.label}
      checked={choices.product.class == choice.id}
      on.change={choices.choose_class(choice.id)}
    />
    <span>{choice.label}<small>{choice.description}</small></span>
    if results.class_totals.get(choice.id) is some(total) {
      <span class="total" id="total-{choice.id}">"{total}"</span>
    }
  </label>
}

view FeatureChoice(feature: Feature) {
  fn toggle() {
    // After an untick, the map should show the result, and not offer the feature again.
    preview.end(feature.id)
    choices.toggle(feature.id)
  }

  <label
    class="choice"
    on.pointerenter={preview.begin(feature.id)}
    on.pointerleave={preview.end(feature.id)}
  >
    <input
      type="checkbox"
      aria-label={feature.label}
      aria-describedby="impact-{feature.id}"
      checked={choices.product.has(feature.id)}
      on.change={toggle()}
      on.focus={preview.begin(feature.id)}
      on.blur={preview.end(feature.id)}
    />
    <span>{feature.label}</span>
    <span class="impact" id="impact-{feature.id}">
      if results.impacts.get(feature.id) is some(impact) { <Figures impact={impact}/> }
    </span>
  </label>
}

view Figures(impact: Impact) {
  if not impact.lifted.is_empty() { <span class="lifted">"lifts {impact.lifted.size} "</span> }
  <span class="added" class.zero={impact.added.is_empty()}>"+{impact.added.size}"</span>
}
