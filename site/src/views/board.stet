// The old bar above the new one, with lines between them.
import widgets/tabs
import ../rules/plating { Dish }
import ../state/counter
import ../state/diner
import ./caption { Caption }
import ./lines { Lines }
import ./new_bar { NewBar }
import ./old_bar { OldBar }
import ./refusal { Refusal }
import ./scale { Scale }
import ./season_pad { SeasonPad }
import ./tools { GrooveMenu, ToolPad }

const narrow_screen = "(max-width: 640px)"

var is_narrow = Window.matches_media(narrow_screen)

task follow_window {
  loop {
    await Window.wait_for(["resize"])
    @is_narrow = Window.matches_media(narrow_screen)
  }
}

pub view Board() {
  live fitted = scale.fit(counter.order.meter.steps(), @is_narrow)

  <section class="panel board" aria-label="The two bars">
    <header>
      <h2>"Your groove " <small>"4/4, 16 steps"</small></h2>
      <GrooveMenu/>
    </header>
    <div class="bars">
      <ToolPad class="tool-pad"/>
      <OldBar scale={@fitted}/>
      <tabs.Panel id="recipes" class="outcome">
        match diner.outcome {
          :served(dish) => <Served dish={dish} fitted={@fitted}/>
          :refused(reason) => <Refusal reason={reason}/>
        }
      </tabs.Panel>
    </div>
    <Caption/>
  </section>
}

view Served(dish: Dish, fitted: Scale) {
  live meter = counter.order.meter

  <Lines scale={fitted}/>
  <div class="served">
    <h2 class="signature">
      <b>{@meter.signature.label()}</b>
      <small>" {@meter.grouping_label()}"</small>
      <small>" {dish.bar.size} steps"</small>
    </h2>
    <NewBar dish={dish} meter={@meter} scale={fitted}/>
    <SeasonPad class="season-pad" dish={dish} scale={fitted}/>
  </div>
}
