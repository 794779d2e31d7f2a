import ./views/board { Board }
import ./views/meter_menu { MeterMenu }
import ./views/recipe_cards { RecipeCards }

view Page() {
  <div class="diner light">
    <header>
      <h1>"Eggs " <span>"in"</span> " Five-Four"</h1>
      <p>"Bring a four-beat groove. The cook refits it into five, seven or nine."</p>
    </header>
    <main>
      <div class="kitchen-side"><MeterMenu/></div>
      <div class="counter-side"><Board/><RecipeCards/></div>
    </main>
  </div>
}
