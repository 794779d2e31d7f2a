// The old bar above the new one, with lines between them.
import widgets/tabs
import ../rules/groove { Voice }
import ../rules/plating { Dish }
import ../state/counter
import ../state/shaker
import ./caption { Caption }
import ./lines { Lines }
import ./new_bar { NewBar }
import ./old_bar { OldBar }
import ./refusal { Refusal }
import ./scale { Scale }
import ./season_grid
import ./season_pad { SeasonPad }
import ./tools { GrooveMenu, ToolPad }
import ./transport { PlayButton }

const narrow_screen = "(max-width: 640px)"

// A step of a long bar is too thin for a finger, or for anything on a narrow screen.
const clumsy_pointing = "{narrow_screen}, (pointer: coarse)"

var is_narrow = Window.matches_media(narrow_screen)
var is_close_up = Window.matches_media(clumsy_pointing)

task follow_window {
  loop {
    await Window.wait_for(["resize"])
    @is_narrow = Window.matches_media(narrow_screen)
    @is_close_up = Window.matches_media(clumsy_pointing)
  }
}

pub view Board() {
  live fitted = scale.fit(counter.order.way.meter.steps(), @is_narrow)

  <section class="panel board" aria-label="The two bars">
    <header>
      <h2>"Your groove " <small>"4/4, 16 steps"</small></h2>
      <div class="within-reach"><PlayButton/></div>
      <GrooveMenu/>
    </header>
    <div class="bars">
      <ToolPad class="tool-pad"/>
      <OldBar scale={@fitted}/>
      <tabs.Panel id="recipes" class="outcome">
        match counter.outcome {
          :served(dish) => <Served dish={dish} fitted={@fitted}/>
          :refused(reason) => <Refusal reason={reason}/>
        }
      </tabs.Panel>
    </div>
    <Caption/>
  </section>
}

view Served(dish: Dish, fitted: Scale) {
  live meter = counter.order.way.meter

  <Lines scale={fitted}/>
  <div class="served">
    <h2 class="signature">
      <b>{@meter.signature.label()}</b>
      <small>" {@meter.grouping_label()}"</small>
      <small>" {dish.bar.size} steps"</small>
    </h2>
    <NewBar dish={dish} meter={@meter} scale={fitted} on.tap={reach_for(value.0, value.1)}/>
    <SeasonPad class="season-pad" dish={dish} scale={fitted} is_close_up={@is_close_up}/>
  </div>
}

// A tap on the picture starts seasoning there. If there's a close-up, it only brings that place up.
fn reach_for(voice: Voice, step: Int) {
  if not shaker.can_season { return }
  if shaker.tool is none { shaker.choose_tool(:move) }
  season_grid.focus(voice, step)
  if not @is_close_up { shaker.tap(voice, step) }
}
