// The three ways to refit the groove, each with a small picture of how it would come out.
import widgets/tabs
import ../rules/journey
import ../rules/meter { Meter }
import ../rules/offers { Offers }
import ../rules/recipe { Recipe }
import ../rules/plating { Dish }
import ../state/counter

pub view RecipeCards() {
  live offers = Offers(counter.order)

  <div class="recipes">
    <tabs.Tabs
      id="recipes"
      aria-label="Three ways to cook it"
      items={Recipe.all}
      selected={counter.order.way.recipe}
      on.select={counter.choose(:recipe(value))}
    >
      view label(recipe) { <Card recipe={recipe} offers={@offers}/> }
    </tabs.Tabs>
  </div>
}

view Card(recipe: Recipe, offers: Offers) {
  <span class="recipe recipe-{recipe.name}">
    <span class="title"><b>{recipe.label}</b>" "<span class="verb">{recipe.verb}</span></span>
    <span class="blurb">{recipe.blurb}</span>
    match offers.outcome(recipe) {
      :served(dish) => {
        <Preview dish={dish} meter={offers.order.way.meter}/>
        <span class="tally">
          {journey.tally(offers.order.groove(), offers.order.way.meter, dish)}
        </span>
      }
      :refused(_) => <span class="tally">"Too many pins"</span>
    }
    if offers.order.after(:recipe(recipe)).is_seasoned() {
      <span class="seasoned">"Seasoned"</span>
    }
    if offers.same_as(recipe) is some(twin) { <span class="same">"Same as {twin.label}"</span> }
  </span>
}

view Preview(dish: Dish, meter: Meter) {
  live step_width = 240.0 / F64(dish.bar.size)

  <svg viewBox="0 0 240 38" aria-hidden="true">
    for index, group in meter.groups() key index {
      <rect
        x={F64(group.target.start) * @step_width}
        width={F64(group.target.length) * @step_width - 2.0}
        height="38"
        rx="5"
      />
    }
    for step, moment in dish.bar key step {
      for (voice, hit) in moment.hits() key voice {
        <circle
          class="voice-{voice.name}"
          cx={(F64(step) + 0.5) * @step_width}
          cy={7 + 8 * Int(voice)}
          r={1 + hit.accent.weight}
        />
      }
    }
  </svg>
}
