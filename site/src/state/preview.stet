// The unticked feature that's under the pointer or has the focus, whose effect the map shows.
import ../rules/impact { Impact }
import ./layout
import ./results

var pointed: Text? = none

pub data Preview { feature: Text, impact: Impact }

pub live shown: Preview? = if @pointed is some(feature)
    and results.impacts.get(feature) is some(impact) {
  Preview { feature, impact }
} else {
  none
}

// On a phone there's no preview, since the chooser covers the map.
pub fn begin(feature: Str) {
  if not layout.is_phone { @pointed = feature }
}

pub fn end(feature: Str) {
  if @pointed == feature { @pointed = none }
}
