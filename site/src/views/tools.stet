import widgets/tabs
import ../steps { Step }
import ./comb_panel { CombPanel }
import ./hang_panel { HangPanel }
import ./heart_panel { HeartPanel }
import ./pierce_panel { PiercePanel }
import ./print_panel { PrintPanel }

pub view Tools() {
  <aside class="tools" aria-label="Tools">
    <tabs.Tabs
      id="steps"
      aria-label="Steps"
      items={Step.all}
      selected={steps.current}
      on.select={steps.go_to(value)}
    >
      view label(choice) { {choice.label} }
    </tabs.Tabs>
    <tabs.Panel id="steps">
      match steps.current {
        :shape => <HeartPanel/>
        :pierce => <PiercePanel/>
        :comb => <CombPanel/>
        :hang => <HangPanel/>
        :print => <PrintPanel/>
      }
    </tabs.Panel>
  </aside>
}
