import ../design/print { Layout, most_pairs }
import ../printing { Inks }
import ../studio
import ./controls { Choices, Emblem, Slider }
import ./downloads { DownloadButtons }
import ./paper_panel { PaperPanel }
import ./printout { PrintAllButton }

live settings = printing.settings

table sign_of(layout: Layout) -> Str {
  :weighing => "M0,-.9V.9M-.4,.9H.4M-.7,-.6l-.35,1h.7L-.7,-.6H.7l-.35,1h.7L.7,-.6"
  :pendant  => "M0,-1V-.2M-.6,-.2l-.35,1h.7L-.6,-.2H.6l-.35,1h.7L.6,-.2"
  :border   => "M-1.1,-.5H1.1M-1.1,.55H1.1M-.7,-.5l-.2,.7h.4zM0,-.5l-.2,.7h.4zM.7,-.5l-.2,.7h.4z"
  :collar   => "M-.8,-.7A1,1 0 1 0 .8,-.7L.28,-.3A.35,.35 0 1 1 -.28,-.3zM-.54,-.5A.67,.67 0 1 0 .54,-.5"
  :garlands => "M-1,-.9q.5,.7 1,0q.5,.7 1,0M0,-.9v.6M-1,.35q.3,0 .5,-.35q.5,.7 1,0q.2,.35 .5,.35M-.5,0v.8M.5,0v.8"
}

pub view PrintPanel() {
  <p>"Repeat your ornament across the paper. You’ll download the very sheet that you see."</p>
  <Choices
    label="Layout"
    items={Layout.all}
    chosen={@settings.layout}
    on.choose={studio.preview(it => it.print.layout = value)}
  >
    view face(layout) {
      <Emblem class="quills" path={sign_of(layout)}/>
      {layout.label}
    }
  </Choices>
  if @settings.layout.is_repeated {
    <Slider
      label="Repeats"
      setting={@settings.pairs}
      least={1}
      most={most_pairs}
      on.slide={studio.preview(it => it.print.pairs = value)}
    />
    <Slider
      label="Overlap"
      setting={@settings.overlap}
      on.slide={studio.preview(it => it.print.overlap = value)}
    />
    <label>
      <input
        type="checkbox"
        role="switch"
        checked={@settings.alternates}
        on.change={studio.change(it => it.print.alternates = checked)}
      />
      "Face alternate ways"
    </label>
  }
  if printing.edition is not :stencil(_) {
    <Slider
      label="Grain"
      setting={@settings.grain}
      on.slide={studio.preview(it => it.print.grain = value)}
    />
    <Slider
      label="Off register"
      setting={@settings.slip}
      on.slide={studio.preview(it => it.print.slip = value)}
    />
  }
  <PaperPanel/>
  <SheetPicker/>
  <DownloadButtons/>
  if printing.tiling is not none { <PrintAllButton/> }
}

view SheetPicker() {
  <Choices
    label="Sheet"
    items={Inks.all}
    chosen={printing.inks}
    on.choose={printing.choose_inks(value)}
  >
    view face(choice) {
      <span class="swatch {choice.name}"></span>
      {choice.label}
    }
  </Choices>
  if printing.inks != :both {
    <label>
      <input
        type="checkbox"
        role="switch"
        checked={printing.is_stencil}
        on.change={printing.set_stencil(checked)}
      />
      "Plain black, to make a stencil"
    </label>
  }
}
