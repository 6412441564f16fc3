// Sends every page to the browser's print dialog. While they're here, style.css prints nothing
// else.
import browser
import icons { Icon }
import widgets/toasts
import ../art/svg_file { Impression }
import ../design/paper { Stock }
import ../printing
import ../rules/tiling { Page, Tiling }
import ../steps
import ../studio
import ../svg_image

// All the pages of one sheet. It leaves out which of them is showing, and the Width as it was
// typed, since neither changes what's printed.
data Order { uncut: Impression, tiling: Tiling, stock: Stock, is_sideways: Bool }

fn order_on_screen() -> Order? {
  if steps.current != :print { return none }
  Order {
    uncut: printing.uncut,
    tiling: try printing.tiling,
    stock: try printing.paper.stock,
    is_sideways: printing.paper.is_sideways,
  }
}

// A press goes from `drawing` to `asked`, and then to `closed` or `never_opened`. It's over as soon
// as it no longer keeps its pages, or another takes its place.
type Phase =
  | drawing
  // The browser has been asked for its dialog, in front of this screen, which may have moved on.
  | asked(screen: Order?)
  | closed
  | never_opened

data Press { order: Order, phase: Phase }

var press: Press? = none

// Some browsers go on reading the pages after `print` returns, so they stay until they're stale.
// Once there's no dialog, the browser's own Print mustn't give pages that aren't on the screen.
fn Press.keeps_pages(self) -> Bool {
  match @phase {
    :drawing => print_all.running
    :asked(screen) => order_on_screen() == screen
    :closed | :never_opened => order_on_screen() == @order
  }
}

task clear_away {
  run while @press is some(press) and not press.keeps_pages()

  @press = none
}

action print_all() {
  restart if running

  order = order_on_screen() else return
  give_up_on_dialog.stop()
  @press = Press { order, phase: :drawing }
  await draw_pages(order) catch _ {
    @press = none
    toasts.show("This browser couldn’t draw the pages. They can still be downloaded.", kind: :error)
    return
  }

  // The dialog may open in the middle of a drag, and the page would never hear that end.
  studio.finish()
  @press = Press { order, phase: :asked(order_on_screen()) }
  give_up_on_dialog()

  // This is the browser's own call. Stet's `Window.print` does nothing once the button has gone.
  window.print()
}

fn draw_pages(order: Order) {
  // Printout has to put up their images first.
  await next_draw()
  for page in order.tiling.pages() {
    await svg_image.load(image_id(page), order.uncut.on(page).file())
  }
}

fn image_id(page: Page) -> HtmlName { "leaf-{page.cell.name()}" }

// Only a press that has asked for a dialog can hear what became of it.
fn end_asking(outcome: Phase) {
  if @press is some(press) and press.phase is :asked(_) {
    @press = Press { ..press, phase: outcome }
  }
}

// A browser that won't print doesn't say so. This runs out unless the dialog opens, and the notice
// is owed even if the pages have gone by then.
action give_up_on_dialog() {
  restart if running

  await sleep(5s)
  end_asking(:never_opened)
  toasts.show(
    "This browser didn’t open its print dialog. The pages can still be downloaded.",
    kind: :error,
  )
}

task hear_dialog_open {
  loop {
    await Window.wait_for(["beforeprint"])
    give_up_on_dialog.stop()
  }
}

// A browser may not say that its dialog has closed, but no click or key gets through until it has.
task hear_dialog_close {
  loop {
    await Window.wait_for(["afterprint", "pointerdown", "keydown"])
    end_asking(:closed)
  }
}

pub view PrintAllButton() {
  <button aria-busy={print_all.running} on.click={print_all()}>
    <Icon name={icons.printer}/>"Print all pages"
  </button>
}

pub view Printout() {
  order = @press?.order else return

  <div class="printout {order.stock.name}" class.sideways={order.is_sideways}>
    for page in order.tiling.pages() key page.cell.name() {
      <div>
        <img
          id={image_id(page)}
          alt="Page {page.cell.name()}"
          width={page.paper.width}
          height={page.paper.height}
        />
      </div>
    }
  </div>
}
