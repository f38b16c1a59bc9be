// Keeps the player's progress in the browser, and goes on from what's left if it's been damaged.
import storage
import widgets/toasts
import ./rules/progress { Progress, read_whole, salvage }

const save_key = "progress"

// `on.outside_change` runs when another tab's save has been taken in.
pub helper saved_progress(on.outside_change) {
  // The slot reads a save whole or not at all, and so keeps a damaged text aside at the next save.
  // Until then, the game goes on from what was salvaged.
  live slot = storage.slot(
    save_key,
    Progress {},
    from_text: read_whole,
    on.outside_change: on.outside_change(),
  )

  var damaged = damaged_text()
  live salvaged = @damaged.map(text => salvage(text).filled_in(@slot.value.plans))
  pub live progress = @salvaged?.progress else @slot.value

  // The slot's own handler isn't run for a text that it can't read.
  live other_tabs = storage.watch(save_key, on.outside_change: check_for_damage())

  task check_on_opening { check_for_damage() }

  pub fn change(make_change: pure fn(edit Progress)) {
    check_for_damage()
    var mended = copy @salvaged?.progress else return @slot.change(make_change)
    make_change(edit mended)
    write_over_damage(mended)
  }

  // After a save that failed, the slot holds changes that are newer than the text.
  fn damaged_text() -> Text? {
    if @slot.is_unreadable and not @slot.has_failed { Storage.get(:local, save_key) } else { none }
  }

  fn check_for_damage() {
    @slot.read_again()
    @damaged = damaged_text()
    if @salvaged?.notice() is some(notice) { tell_of_loss(notice) }
  }

  action tell_of_loss(notice: Text) {
    skip if running for notice

    _ = await toasts.show_with_button(notice, "OK", kind: :warning, duration: 0s)

    // Otherwise a reload would find the same damage, and bring the notice back.
    change(_ => {})
  }

  // The slot doesn't write a value that it already has, even over a damaged text. So in that case
  // it's first given one that differs only in the last-opened week, and then the right one.
  fn write_over_damage(mended: Progress) {
    if mended == @slot.value {
      @slot.set(Progress { ..mended, last_opened: if mended.last_opened == 1 { 2 } else { 1 } })
    }

    @slot.set(mended)
    @damaged = none
  }
}
