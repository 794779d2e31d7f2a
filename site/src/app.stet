import widgets/toasts
import ./rules/order { Order }
import ./sound/speaker { Speaker, WebAudio }
import ./state/address
import ./state/counter
import ./state/editor
import ./state/history
import ./state/keyboard
import ./views/board { Board }
import ./views/help { Help }
import ./views/kitchen { Kitchen }
import ./views/meter_menu { MeterMenu }
import ./views/old_bar
import ./views/recipe_cards { RecipeCards }
import ./views/speech { Speech }
import ./views/ticket { Ticket }
import ./views/to_go { ToGo }
import ./views/tools
import ./views/transport { Transport }

with Speaker = WebAudio {}

// Only the controls for editing change the groove. Nothing else can, such as playing it, seasoning
// a bar, or choosing a meter, a grouping, a recipe or a tool.
claim never uses Order.swap_groove except [
  old_bar.tap,
  tools.GrooveMenu,
  tools.PinButtons,
  keyboard.undo_or_redo,
]

// The whole order is replaced only as the page opens, by the one in the address or the one that's
// remembered. So nothing that another tab stores can change it afterward.
claim never uses counter.start_from except [address.restore]
claim never uses Order.new except [address.restore]
claim never uses address.restore except [address.follow_the_order]

// Apart from Undo and Redo, a new groove comes by one of two functions, which each claim what's
// reported to Recent first.
claim never uses counter.swap_groove except [
  history.set_groove,
  history.undo_change,
  history.redo_change,
]

claim never uses history.set_groove except [editor.edit_groove, editor.replace_groove]

view Page() {
  <div class="diner light" on.keydown={keyboard.press(event)}>
    <header>
      <h1>"Eggs " <span>"in"</span> " Five-Four"</h1>
      <p>"Bring a four-beat groove. The cook refits it into five, seven or nine."</p>
      <div class="extras"><ToGo/><Help/></div>
    </header>
    <main>
      <div class="kitchen-side">
        <div class="scene"><Kitchen/><Speech/></div>
        <Transport/>
        <MeterMenu/>
      </div>
      <div class="counter-side"><Board/><RecipeCards/><Ticket/></div>
    </main>
    <toasts.ToastList/>
  </div>
}
