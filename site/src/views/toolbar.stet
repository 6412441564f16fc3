import icons { Icon }
import widgets/menus { Menu, MenuItem }
import ../design/design { Design }
import ../design/pattern_book { Sample }
import ../studio

pub view Toolbar() {
  <div class="toolbar">
    <Menu class="ghost">
      view label() { <Icon name={icons.book_open}/>"Pattern book" }
      for sample in Sample.all {
        <MenuItem
          on.click={studio.change(it => it = Design { ..sample.design(), paper: it.paper })}
        >
          {sample.label}
        </MenuItem>
      }
    </Menu>
    <button class="ghost" disabled={not studio.can_undo} on.click={studio.undo()}>
      <Icon name={icons.undo_2}/>"Undo"
    </button>
    <button class="ghost" disabled={not studio.can_redo} on.click={studio.redo()}>
      <Icon name={icons.redo_2}/>"Redo"
    </button>
  </div>
}
