// The form's steps, as tabs.
import widgets/tabs
import ../place { Stage }
import ./checklist { Checklist }
import ./products { Products }
import ./trails { Trails }

pub view Stages() {
  <section aria-label="Application">
    <tabs.Tabs
      id="stages"
      class="stages"
      aria-label="Steps"
      items={Stage.all}
      selected={place.stage}
      on.select={place.show(value)}
    >
      view label(stage) { "{Int(stage) + 1}. {stage.label}" }
    </tabs.Tabs>
    <tabs.Panel id="stages">
      match place.stage {
        :products => <Products/>
        :trails => <Trails/>
        :papers => <Checklist/>
      }
    </tabs.Panel>
  </section>
}
