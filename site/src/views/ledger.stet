// What each side of each beam weighs.
import ../rules/balance { Beam }
import ../rules/ink { ink_per_square_mm }
import ../scene

pub view Ledger() {
  <ol class="ledger" aria-label="The ink on each beam">
    for i, beam in scene.weighing.scales.beams key i {
      answer = scene.weighing.ornament.beams.get(i)?.answer else continue
      <li>
        <span class="side" class.heart={i == 0}>
          <small>
            if i == 0 { "Heart" } else { "All of beam {i}" }
          </small>
          " "
          <b>{square_mm(beam.load)}</b>
        </span>
        <span class="verdict" class.level={beam.tilt == 0}>{verdict(beam)}</span>
        <span class="side {answer.name}">
          <b>{square_mm(beam.answer)}</b>
          " "
          <small>{answer.label}</small>
        </span>
      </li>
    }
  </ol>
}

fn verdict(beam: Beam) -> Str {
  if beam.tilt > 0 { "Growing" } else if beam.tilt < 0 { "Drawing in" } else { "Level" }
}

fn square_mm(ink: Int) -> Text {
  hundredths = ink * 100 / ink_per_square_mm
  "{(hundredths / 100).with_commas()}.{(hundredths % 100).zero_pad(2)} mm²"
}

expect square_mm(24_681_000) == "1,234.05 mm²"
