// Takes the shortlist out of the page.
import icons { Icon }
import widgets/menus
import widgets/toasts
import ../reports/checklist
import ../state/choices
import ../state/document
import ./clipboard
import ./downloads

live markdown =
  checklist.as_markdown(document.standard, choices.product, is_amended: document.is_amended)

live spreadsheet = checklist.as_csv(document.standard, choices.product)

fn download(text: Str, extension: Str) {
  ids = [choices.product.class] + choices.product.features
  name = if document.is_amended { "amended-checklist" } else { "checklist" }
  downloads.save(text, downloads.file_name("{name}-{ids.join("-")}", extension))
}

action copy_checklist() {
  skip if running

  notice = await clipboard.copy_checklist(@markdown)
  toasts.show(notice.text, kind: notice.kind)
}

pub view ExportMenu() {
  <menus.Menu class="primary">
    view label() { <Icon name={icons.list_checks}/> "Export checklist" }
    <menus.MenuItem on.click={download(@markdown, ".md")}>"Download as Markdown"</menus.MenuItem>
    <menus.MenuItem on.click={download(@spreadsheet, ".csv")}>
      "Download for a spreadsheet"
    </menus.MenuItem>
    <menus.MenuItem on.click={copy_checklist()}>"Copy as Markdown"</menus.MenuItem>
  </menus.Menu>
}
