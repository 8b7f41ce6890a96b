// The draft's own words, in which each number opens what it names.
import ../draft/brackets
import ../state/document
import ../state/selection

fn citation_id(entry: Size, piece: Size) -> HtmlName { "citation-{entry}-{piece}" }

// Outside the reasons, it has to be told its `entry`, so that the focus can come back to a number.
pub view Prose(text: Str, entry: Size? = none) {
  for i, piece in brackets.pieces(text) key i {
    match piece {
      :words(words) => "{words}"
      :reference(number) | :pointer(number) => if document.standard.find(number) is some(at) {
        <Citation at={at} id={entry.map(it => citation_id(it, i))}/>
      }
    }
  }
}

pub view Citation(at: Size, id: HtmlName? = none) {
  <button id={id} class="link" on.click={selection.select(at, event, from: id)}>
    {document.standard.entries[at].number}
  </button>
}

// A note or an example.
pub view Remark(at: Size, is_in_reasons: Bool = false) {
  entry = document.standard.entries[at]

  <p class="remark">
    <b>
      if entry.kind is :note { "Note, not binding. " } else { "Example, not binding. " }
    </b>
    <Prose text={entry.text} entry={if is_in_reasons { none } else { some(at) }}/>
  </p>
}
