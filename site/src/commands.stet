import widgets/shortcuts { Command }
import ./game

pub type Order = draw_ada | draw_otto | undo | redo | drop_stroke | help

pub const commands: List<Command<Order>> = [
  Command { id: Order.draw_ada, label: "Draw Ada", keys: "a" },
  Command { id: Order.draw_otto, label: "Draw Otto", keys: "o" },
  Command { id: Order.undo, label: "Undo", keys: "mod+z" },
  Command { id: Order.redo, label: "Redo", keys: "mod+shift+z" },
  Command { id: Order.drop_stroke, label: "Drop the stroke", keys: "escape" },
  Command { id: Order.help, label: "How to play", keys: "?" },
]

pub var shows_help = false

pub fn close_help() { @shows_help = false }

pub fn run(order: Order) {
  match order {
    :draw_ada => game.choose_pen(:ada)
    :draw_otto => game.choose_pen(:otto)
    :undo => game.undo_change()
    :redo => game.redo_change()
    :drop_stroke => game.cancel_stroke()
    :help => @shows_help = true
  }
}
