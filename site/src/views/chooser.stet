// Where a person describes their product.
import ../rules/impact { Impact }
import ../rules/standard { Feature }
import ../state/choices
import ../state/document
import ../state/preview
import ../state/results

pub view Chooser() {
  preface = document.standard.preface

  <aside aria-label="Your product">
    <fieldset>
      <legend><h2>"Product class"</h2></legend>
      for class in preface.classes {
        <label class="choice">
          <input
            type="radio"
            name="class"
            aria-describedby="total-{class.id}"
            aria-label={class.label}
            checked={choices.product.class == class.id}
            on.change={choices.choose_class(class.id)}
          />
          <span>{class.label}<small>{class.description}</small></span>
          if results.class_totals.get(class.id) is some(total) {
            <span
              class="total"
              id="total-{class.id}"
              data-tip="Obligations for this class, with the features that are ticked"
            >
              "{total}"
            </span>
          }
        </label>
      }
    </fieldset>
    <header>
      <h2>"Optional features"</h2>
      <button
        class="link"
        disabled={choices.product.features.is_empty()}
        on.click={choices.untick_all()}
      >
        "Untick all"
      </button>
      <p>"With the obligations that each would add"</p>
    </header>
    for group in Set.of(preface.features.map(feature => feature.group)) {
      <fieldset>
        <legend>{group}</legend>
        for feature in preface.features if feature.group == group {
          <FeatureChoice feature={feature}/>
        }
      </fieldset>
    }
  </aside>
}

view FeatureChoice(feature: Feature) {
  fn toggle() {
    // After an untick, the map should show the result, and not offer the feature again.
    preview.end(feature.id)
    choices.toggle(feature.id)
  }

  <label
    class="choice"
    on.pointerenter={preview.begin(feature.id)}
    on.pointerleave={preview.end(feature.id)}
  >
    <input
      type="checkbox"
      aria-label={feature.label}
      aria-describedby="impact-{feature.id}"
      checked={choices.product.has(feature.id)}
      on.change={toggle()}
      on.focus={preview.begin(feature.id)}
      on.blur={preview.end(feature.id)}
    />
    <span>{feature.label}</span>
    <span class="impact" id="impact-{feature.id}">
      if results.impacts.get(feature.id) is some(impact) { <Figures impact={impact}/> }
    </span>
  </label>
}

view Figures(impact: Impact) {
  if not impact.lifted.is_empty() { <span class="lifted">"lifts {impact.lifted.size} "</span> }
  <span class="added" class.zero={impact.added.is_empty()}>"+{impact.added.size}"</span>
}
