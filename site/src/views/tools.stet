import widgets/tabs
import ./comb_panel { CombPanel }
import ./hang_panel { HangPanel }
import ./heart_panel { HeartPanel }
import ./pierce_panel { PiercePanel }
import ./print_panel { PrintPanel }
import ../studio

pub table Step | label: Str {
  shape        | "Shape"
  pierce       | "Pierce"
  comb         | "Comb"
  hang         | "Hang"
  print        | "Print"
}

pub var step = Step.shape

// The panel that's going may be in the middle of a drag, and would never hear it end.
fn go_to(next: Step) {
  studio.finish()
  @step = next
}

pub view Tools() {
  <aside class="tools" aria-label="Tools">
    <tabs.Tabs
      id="steps"
      aria-label="Steps"
      items={Step.all}
      selected={@step}
      on.select={go_to(value)}
    >
      view label(choice) { {choice.label} }
    </tabs.Tabs>
    <tabs.Panel id="steps">
      match @step {
        :shape => <HeartPanel/>
        :pierce => <PiercePanel/>
        :comb => <CombPanel/>
        :hang => <HangPanel/>
        :print => <PrintPanel/>
      }
    </tabs.Panel>
  </aside>
}
