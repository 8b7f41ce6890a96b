// What a heading's title says about its section.
import ../specification { is_titled_informative }
import ../word_finder

pub fn has_demand(title: [u8]) -> Bool {
  not word_finder.find(title, ["shall", "should", "must"]).is_empty()
}

// Whether a heading says that its section binds nobody. Release notes are a thing to be supplied.
pub fn is_informative(title: [u8]) -> Bool {
  claim result or not is_titled_informative(title)

  labels = word_finder.find(title, ["example", "examples", "informative", "remark", "remarks"])
  not labels.is_empty() or word_finder.find(title, ["note", "notes"]).any(word => {
    word.start == 0 or not title[..word.start].lower_ascii().ends_with("release ")
  })
}
