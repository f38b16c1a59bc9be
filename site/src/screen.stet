// Below this width, the wide chart's hours are too close together for a finger.
const narrow = "(width < 44rem)"

pub var is_narrow = Window.matches_media(narrow)

task follow_the_window {
  loop {
    await Window.wait_for(["resize"])
    @is_narrow = Window.matches_media(narrow)
  }
}
