// The draft's own words, in which each number opens what it names.
import ../draft/wording
import ../state/document
import ../state/selection

pub view Prose(text: Str) {
  for i, piece in wording.pieces(text) key i {
    match piece {
      :words(words) => "{words}"
      :reference(number) | :pointer(number) => if document.standard.find(number) is some(at) {
        <Citation at={at}/>
      }
    }
  }
}

pub view Citation(at: Size) {
  <button class="link" on.click={selection.select(at)}>
    {document.standard.entries[at].number}
  </button>
}

// A note or an example.
pub view Remark(at: Size) {
  entry = document.standard.entries[at]

  <p class="remark">
    <b>
      if entry.kind is :note { "Note, not binding. " } else { "Example, not binding. " }
    </b>
    <Prose text={entry.text}/>
  </p>
}
