import widgets/toasts
import ./sound/speaker { Speaker, WebAudio }
import ./state/keyboard
import ./views/board { Board }
import ./views/help { Help }
import ./views/kitchen { Kitchen }
import ./views/meter_menu { MeterMenu }
import ./views/recipe_cards { RecipeCards }
import ./views/speech { Speech }
import ./views/ticket { Ticket }
import ./views/to_go { ToGo }
import ./views/transport { Transport }

with Speaker = WebAudio {}

view Page() {
  <div class="diner light" on.keydown={keyboard.press(event)}>
    <header>
      <h1>"Eggs " <span>"in"</span> " Five-Four"</h1>
      <p>"Bring a four-beat groove. The cook refits it into five, seven or nine."</p>
      <div class="extras"><ToGo/><Help/></div>
    </header>
    <main>
      <div class="kitchen-side">
        <div class="scene"><Kitchen/><Speech/></div>
        <Transport/>
        <MeterMenu/>
      </div>
      <div class="counter-side"><Board/><RecipeCards/><Ticket/></div>
    </main>
    <toasts.ToastList/>
  </div>
}
