import icons { Icon }
import ../design/design { Answer, Tier, most_beams }
import ../scene
import ../studio
import ./controls { Choices, Slider }

pub view HangPanel() {
  live count = studio.design.tiers.size

  <p>
    "Hang a balanced pair from a larger beam, and answer it with a greater plume, a great heart or its own twin."
  </p>
  for i, tier in studio.design.tiers key i { <BeamCard index={i} tier={tier}/> }
  if @count < most_beams {
    <button class="primary" on.click={studio.add_beam()}>
      <Icon name={icons.scale}/>"Hang it from a larger beam"
    </button>
  } else {
    <p>"The stand holds {most_beams} beams, one above another."</p>
  }
  if @count > 1 {
    <button on.click={studio.change(it => it.remove_beam())}>"Take down the top beam"</button>
  }
}

view BeamCard(index: Int, tier: Tier) {
  live is_at_stop = scene.weighing.ornament.beams.get(index) is some(beam) and beam.rig.is_at_stop()

  <div class="beam" role="group" aria-label="Beam {index + 1}">
    <h2>"Beam {index + 1}"</h2>
    if index > 0 {
      <Choices
        label="Answer"
        items={Answer.all}
        chosen={tier.answer}
        on.choose={
          studio.select(value, index)
          studio.preview(it => it.tiers[index].answer = value)
        }
      >
        view face(answer) { {answer.label} }
      </Choices>
    }
    <Slider
      label="Closeness"
      setting={tier.closeness}
      on.slide={studio.preview(it => it.tiers[index].closeness = value)}
    />
    <p role="status">
      if @is_at_stop { "As close as they’ll go." }
    </p>
  </div>
}
