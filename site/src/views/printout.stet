// Sends every page to the browser's print dialog. While they're here, style.css prints nothing
// else.
import browser
import icons { Icon }
import widgets/toasts
import ../art/svg_file { Impression }
import ../design/paper { Stock }
import ../printing
import ../rules/tiling { Tiling }
import ../steps
import ../studio
import ../svg_image

// All the pages of one sheet. It leaves out which of them is showing, and the Width as it was
// typed, since neither changes what's printed.
data Order { uncut: Impression, tiling: Tiling, stock: Stock, is_sideways: Bool }

fn order_on_screen() -> Order? {
  if steps.current != :print { return none }
  Order {
    uncut: printing.uncut,
    tiling: try printing.tiling,
    stock: try printing.paper.stock,
    is_sideways: printing.paper.is_sideways,
  }
}

var sent: Order? = none

// The pages stay for as long as the screen shows this.
var kept_for: Order? = none

action print_all() {
  restart if running

  order = order_on_screen() else return
  give_up_on_dialog.stop()
  @sent = order
  await next_draw()
  for page in order.tiling.pages() {
    file = order.uncut.on(page).file()
    await svg_image.load("leaf-{page.cell.name()}", file) catch _ {
      @sent = none
      toasts.show(
        "This browser couldn’t draw the pages. They can still be downloaded.",
        kind: :error,
      )
      return
    }
  }

  // The dialog may open in the middle of a drag, and the page would never hear that end.
  studio.finish()

  // By now the screen may show something else.
  @kept_for = order_on_screen()
  give_up_on_dialog()

  // This is the browser's own call. Stet's `Window.print` does nothing once the button has gone.
  window.print()
}

// A browser that won't print doesn't say so. This runs out unless the dialog opens.
action give_up_on_dialog() {
  restart if running

  await sleep(5s)
  @kept_for = @sent
  toasts.show(
    "This browser didn’t open its print dialog. The pages can still be downloaded.",
    kind: :error,
  )
}

task hear_dialog_open {
  loop {
    await Window.wait_for(["beforeprint"])
    give_up_on_dialog.stop()
  }
}

// Once the dialog has closed, the browser's own Print mustn't give pages that aren't on the screen.
// A browser may not say that it has closed, but the page can't be pressed until it has.
task hear_dialog_close {
  loop {
    await Window.wait_for(["afterprint", "pointerdown", "keydown"])
    @kept_for = @sent
  }
}

// Some browsers go on reading the pages after `print` returns, so they stay until they're stale.
task clear_away {
  run while @sent is not none and not print_all.running and @kept_for != order_on_screen()

  @sent = none
}

pub view PrintAllButton() {
  <button aria-busy={print_all.running} on.click={print_all()}>
    <Icon name={icons.printer}/>"Print all pages"
  </button>
}

pub view Printout() {
  order = @sent else return

  <div class="printout {order.stock.name}" class.sideways={order.is_sideways}>
    for page in order.tiling.pages() key page.cell.name() {
      <div>
        <img
          id="leaf-{page.cell.name()}"
          alt="Page {page.cell.name()}"
          width={page.paper.width}
          height={page.paper.height}
        />
      </div>
    }
  </div>
}
