import browser

const lines_above = 3

// Puts the caret at the start of a line in a CodeField, and scrolls to it.
pub action go_to_line(field_id: Text, text: Text, line: Int) {
  restart if running

  lines = text.lines()
  Window.place_caret(field_id, lines[..line - 1].map(above => "{above}\n").join(""))
  Window.focus(field_id)
  await next_draw()

  // A browser doesn't follow a caret that code has moved. The field is as tall as its text, so it's
  // a box round it that scrolls.
  box = document.get_element_by_id(field_id)?.closest(".code-field") else return
  box.scroll_top = F64(box.scroll_height) * F64(line - 1 - lines_above) / F64(lines.size + 1)
}
