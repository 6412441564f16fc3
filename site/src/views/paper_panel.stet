import widgets/shortcuts
import ../design/paper { Stock, parse_width }
import ../printing
import ../rules/tiling { least_width, most_width }
import ../studio
import ./controls { Choices }
import ./keys

const stocks: List<Stock?> = [none, :a4, :a3, :letter, :tabloid]

pub view PaperPanel() {
  <Choices
    label="Paper"
    items={stocks}
    chosen={some(printing.paper.stock)}
    on.choose={studio.preview(it => it.paper.stock = value)}
  >
    view face(stock) { {stock?.label else "Picture only"} }
  </Choices>
  if printing.tiling is some(tiling) {
    <Choices
      label="Orientation"
      items={[false, true]}
      chosen={printing.paper.is_sideways}
      on.choose={studio.preview(it => it.paper.is_sideways = value)}
    >
      view face(is_sideways) {
        if is_sideways { "Sideways" } else { "Upright" }
      }
    </Choices>
    <WidthField fitted={tiling.width}/>
  }
}

// At Fit the field is empty, so that any number that's typed there is a change.
view WidthField(fitted: Int) {
  live typed = printing.paper.width
  live entered: Text = if @typed is some(width) { "{width}" } else { "" }
  var draft = @entered
  var is_refused = false

  task follow_design {
    restart on printing.paper

    (@draft, @is_refused) = (@entered, false)
  }

  fn enter() {
    width = parse_width(@draft)
    @is_refused = width is none
    if width is not none { studio.change(it => it.paper.width = width) }
    @draft = @entered
  }

  // A field keeps Ctrl+Z for its text, which would leave a Width that has been entered in force.
  fn press(event: KeyEvent) {
    if @draft != @entered { return }
    pressed = shortcuts.keys_of(event) else return
    command = keys.commands.first_where(it => it.keys == pressed) else return
    event.prevent_default()
    event.stop_propagation()
    keys.run(command.id)
  }

  <div class="width">
    <label for="width">"Width"</label>
    <span class="input">
      <input
        id="width"
        inputmode="numeric"
        autocomplete="off"
        placeholder={if @typed is none { "Fits at {fitted}" } else { "" }}
        aria-describedby="width-unit width-refusal"
        value={edit @draft}
        on.input={@is_refused = false}
        on.change={enter()}
        on.keydown={press(event)}
      />
      <span id="width-unit">"mm"</span>
    </span>
    <button
      aria-pressed={@typed is none}
      on.click={
        @is_refused = false
        studio.change(it => it.paper.width = none)
      }
    >
      "Fit"
    </button>
    <p id="width-refusal" role="status">
      if @is_refused {
        "A Width is a whole number from {least_width} to {most_width}."
      }
    </p>
  </div>
}
