// The keys that mean the same all over the page.
import widgets/shortcuts { Command }
import ../geometry { Point }
import ../studio

pub type Shortcut = undo | redo | cancel

pub const commands: List<Command<Shortcut>> = [
  Command { id: :undo, label: "Undo", keys: "mod+z" },
  Command { id: :redo, label: "Redo", keys: "mod+shift+z" },
  Command { id: :cancel, label: "Cancel the drag", keys: "escape" },
]

pub fn run(shortcut: Shortcut) {
  match shortcut {
    :undo => studio.undo()
    :redo => studio.redo()
    :cancel => studio.cancel()
  }
}

// One step the way of an arrow key, or none for any other key.
pub fn arrow_of(event: KeyEvent) -> Point? {
  match event.key {
    "ArrowLeft" => Point(-1, 0)
    "ArrowRight" => Point(1, 0)
    "ArrowUp" => Point(0, -1)
    "ArrowDown" => Point(0, 1)
    else => none
  }
}
