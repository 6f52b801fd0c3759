// The page: its layout, and what the real keyboard does.
import widgets/dialog
import widgets/toasts
import ./game
import ./progress
import ./rules/calendar
import ./rules/wiring { Letter }
import ./views/bookings { Bookings }
import ./views/chalkboard { Chalkboard }
import ./views/chef { Chef }
import ./views/closing { Closing }
import ./views/dining_room { DiningRoom }
import ./views/header { Header }
import ./views/keyboard { Keyboard }
import ./views/notice { Notice }
import ./views/order_pad { OrderPad }
import ./views/pointers
import ./views/tickets { Tickets }

// Whichever control asks for it, nobody is sent home until the player has said yes.
claim before progress.take_step(step) { step is not :turn_away(_) or dialog.confirm returned true }

// Opening an evening picks up its saved go, finished or not. Only the go on the screen can be
// replaced, and it takes a yes while that's unfinished.
claim before progress.begin(next) {
  (next.play.service.evening.number == progress.go.play.service.evening.number
      and (progress.go.play.service.is_over() or dialog.confirm returned true))
    or next.play == progress.logbook.resume(next.play.service.evening.number)
}

fn handle_key(event: KeyEvent) {
  if order_pad.is_shortcut(event) { return }
  if event.target_is_self { order_pad.handle_key(event) }
  match event.key {
    "Backspace" => game.erase_letter()
    "Escape" if pointers.is_dragging => pointers.call_off_drags()
    "Escape" => game.cancel()
    "ArrowLeft" => game.choose_neighbor(-1)
    "ArrowRight" => game.choose_neighbor(1)
    // A key that's held down a moment too long mustn't move a second plug.
    _ if event.repeat => return
    else => game.press_letter(letter_of(event.key) else return)
  }

  event.prevent_default()

  // Enter should now serve the dish, and not press whichever button was used last.
  order_pad.focus()
}

fn letter_of(key: Str) -> Letter? {
  if key.size == 1 { Letter.of(key.lower_ascii()[0]) } else { none }
}

view Page() {
  <main class="dark" on.keydown={if not game.service.is_over() { handle_key(event) }}>
    <Header/>
    <Notice/>
    <DiningRoom key={game.service.evening.number}/>
    if game.service.is_over() {
      <Closing key={game.service.evening.number}/>
    } else {
      <Kitchen key={game.service.evening.number}/>
    }
    <dialog.ConfirmDialog/>
    <toasts.ToastList/>
  </main>
}

view Kitchen() {
  <Tickets/>
  if calendar.is_club(game.service.evening.number) { <Bookings/> }
  <div class="kitchen">
    <Chalkboard/>
    <div class="console">
      <OrderPad/>
      <Keyboard/>
    </div>
    <Chef/>
  </div>
}
