// Below these widths, style.css leaves no column for the reasons, and then none for the chooser.
const narrow_query = "(max-width: 74rem)"
const phone_query = "(max-width: 50rem)"

pub var is_narrow = Window.matches_media(narrow_query)
pub var is_phone = Window.matches_media(phone_query)

task follow_window {
  loop {
    await Window.wait_for(["resize"])
    @is_narrow = Window.matches_media(narrow_query)
    @is_phone = Window.matches_media(phone_query)
  }
}
