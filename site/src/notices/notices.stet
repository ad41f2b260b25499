// The notices that tell of each colony's beginning and end. The crier finds what to say, the queue
// says when, and this shows it where it covers the least.
import widgets/toasts { ToastList }
import ../game
import ../panels/controls { Sheet }
import ../viewpoint
import ./crier { Crier }
import ./queue { Kept, NoticeQueue }

task announce_colonies {
  var crier = Crier(), queue = NoticeQueue()
  start = Clock.monotonic()
  loop {
    await sleep(500ms)
    now = (Clock.monotonic() - start).ms()
    for bulletin in crier.fresh_bulletins(game.world.shores) { queue.add(bulletin, now) }
    kept = Kept(min(Window.find(".toast:is(:hover, :active, :focus-within)", "").size, 2))
    while queue.next(now, kept) is some(notice) { toasts.show(notice, duration: 6s) }
  }
}

// Where the notices go, as a class of notices.css. The field guide is the only thing that they
// don't keep clear of.
table position(is_upright_phone: Bool, sheet: Sheet?, has_card: Bool) -> Literal {
  true  | some(:record) | _    => "strip stacked"
  true  | _             | true => "strip stacked"
  true  | some(:flock)  | _    => "at-top"
  false | some(:record) | _    => "strip abreast"
  false | some(:flock)  | _    => "at-left"
  false | none          | true => "at-left"
  _     | _             | _    => "in-corner"
}

pub view Notices() {
  var is_upright_phone = false
  live has_card = viewpoint.subject is not none

  task watch_window {
    loop {
      @is_upright_phone = Window.matches_media("(max-width: 700px) and (orientation: portrait)")
      await Window.wait_for(["resize"])
    }
  }

  <ToastList class={position(@is_upright_phone, controls.open_sheet, @has_card)}/>
}
