import browser
import page

// Below this width, the wide chart's hours are too close together for a finger.
const narrow = "(width < 44rem)"

// A glide scrolls the page in every frame, so this long without a scroll means that it's over.
const settling_time = 150ms

pub var is_narrow = Window.matches_media(narrow)

// How far down the page the window reaches. The page is kept at least this long, or the browser
// would have to scroll when drawing takes a card from a page that's scrolled to its end.
pub var reach = 0.0

// How often the page has scrolled since it was last at rest. Once is only a jump.
var scrolls = 0
pub live is_gliding = @scrolls > 1

task follow_the_window {
  loop {
    await Window.wait_for(["resize"])
    @is_narrow = Window.matches_media(narrow)
    measure_afresh()
  }
}

task follow_the_scrolling {
  loop {
    await Window.wait_for(["scroll"])
    measure_reach()
    count_scroll()
  }
}

// A page that's pinched larger can glide without the window's hearing of it.
task follow_the_zoomed_view {
  viewport = window.visual_viewport else return
  loop {
    _ = await viewport.next_scroll()
    count_scroll()
  }
}

action count_scroll() {
  restart if running

  @scrolls += 1
  await sleep(settling_time)
  @scrolls = 0
}

fn measure_reach() {
  box = page.rect(".page") else return

  // A phone lets the page be pulled past its end, which mustn't make it any longer.
  @reach = min(F64(Window.size().1) - box.y, box.height)
}

// In a wider window the page is shorter, and its old length could leave the screen blank.
action measure_afresh() {
  restart if running

  @reach = 0.0
  await next_draw()
  measure_reach()
}
