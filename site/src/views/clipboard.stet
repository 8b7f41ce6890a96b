// Copies a checklist, and says how that went.
import widgets/toasts

pub data Notice { text: Text, kind: toasts.Kind }

pub fn copy_checklist(text: Str) -> Notice {
  if await Clipboard.write(text) {
    Notice { text: "The checklist is copied.", kind: :success }
  } else {
    Notice { text: "This browser wouldn't copy it. Try a download instead.", kind: :error }
  }
}
