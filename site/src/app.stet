import widgets/shortcuts { Listener }
import widgets/toasts { ToastList }
import ./scene
import ./steps
import ./svg_image { BrowserImages, Images }
import ./views/keys
import ./views/ledger { Ledger }
import ./views/printout { Printout }
import ./views/proof { Proof }
import ./views/stage { Stage }
import ./views/toolbar { Toolbar }
import ./views/tools { Tools }

with Images = BrowserImages {}

view Page() {
  var listener = Listener()

  <div
    class="studio light"
    on.keydown={if @listener.press(event, keys.commands) is some(shortcut) { keys.run(shortcut) }}
  >
    <header>
      <h1>
        <span class="heart">"A Heart’s Worth"</span> " of " <span class="plume">"Feathers"</span>
      </h1>
      <Toolbar/>
    </header>
    <main>
      <section class="easel" class.printing={steps.current == :print} aria-label="The ornament">
        if steps.current == :print {
          <Proof/>
        } else {
          <Stage/>
          <Lifter/>
          <Ledger/>
        }
      </section>
      <Tools/>
    </main>
    <ToastList/>
    <Printout/>
  </div>
}

view Lifter() {
  live is_lifted = scene.weighing.is_lifted

  <button class="lifter" class.primary={@is_lifted} on.click={scene.set_lifted(not @is_lifted)}>
    if @is_lifted { "Set the heart on the scales" } else { "Lift the heart" }
  </button>
}
