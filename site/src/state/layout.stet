// Below this width, style.css leaves no column for the reasons.
const narrow_query = "(max-width: 74rem)"

pub var is_narrow = Window.matches_media(narrow_query)

task follow_window {
  loop {
    await Window.wait_for(["resize"])
    @is_narrow = Window.matches_media(narrow_query)
  }
}
