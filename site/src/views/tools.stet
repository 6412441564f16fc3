import widgets/tabs
import ./heart_panel { HeartPanel }
import ./pierce_panel { PiercePanel }

pub table Step | label: Str {
  shape        | "Shape"
  pierce       | "Pierce"
}

pub var step = Step.shape

pub view Tools() {
  <aside class="tools" aria-label="Tools">
    <tabs.Tabs
      id="steps"
      aria-label="Steps"
      items={Step.all}
      selected={@step}
      on.select={@step = value}
    >
      view label(choice) { {choice.label} }
    </tabs.Tabs>
    <tabs.Panel id="steps">
      match @step {
        :shape => <HeartPanel/>
        :pierce => <PiercePanel/>
      }
    </tabs.Panel>
  </aside>
}
