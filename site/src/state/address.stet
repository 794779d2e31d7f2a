// The order and the tempo are kept in the page's address, so a reload, a bookmark or a shared link
// brings them back. An address that has no order gets the last one that this browser saw.
import browser
import format { Flat }
import router
import widgets/toasts
import ../rules/link
import ../rules/order { Order }
import ../rules/platter { Way }
import ./counter
import ./memory { Slip }
import ./player { Tempo }

live current = Slip {
  platter: Flat(counter.order.platter),
  meter: counter.order.way.meter,
  recipe: counter.order.way.recipe,
  tempo: player.tempo,
}

live in_address = (router.query("order"), router.query("bpm"))

// The address is written as soon as the order changes, or Back brings up an older one. The router
// keeps within a browser's limit on how often that may be.
task follow_the_order {
  claim restore.calls.size <= 1

  restore()
  loop {
    before = (@current, @in_address)
    await until (@current, @in_address) != before
    if @current != before.0 { memory.note_change(@current) }
    write_address()
  }
}

// Back may wake this page just as it was, after a link has had its tab for a while.
task follow_returns {
  loop {
    await Window.wait_for(["pageshow"])
    memory.note_return(@current)
  }
}

fn restore() {
  code = router.query("order")
  (linked, last) = (link.parse(code else ""), memory.last)
  if linked is some(order) {
    counter.start_from(order)
  } else if last is some(slip) {
    counter.start_from(Order(slip.platter.value, Way { meter: slip.meter, recipe: slip.recipe }))
    player.set_tempo(slip.tempo)
  }

  if Tempo.of(router.query("bpm")?.to_int() else 0) is some(tempo) { player.set_tempo(tempo) }
  memory.note_opening(@current, is_from_address: linked is not none)

  if code is not none and linked is none {
    instead = if last is none { "the usual" } else { "your last one" }
    toasts.show(
      "The cook couldn't read the order in that link, so here's {instead}.",
      kind: :warning,
    )
  } else if code is none and last is not none {
    // With a bare address, a reload would bring up whatever another tab had done since.
    write_address()
  }
}

fn write_address() {
  router.replace("?order={link.write(counter.order)}&bpm={player.tempo}")
}

pub action copy_link() {
  skip if running

  write_address()
  if await Clipboard.write("{window.origin}{Window.address()}") {
    toasts.show("Link copied.", kind: :success)
  } else {
    toasts.show("This browser wouldn't copy the link. It's in the address bar.", kind: :warning)
  }
}
