// The numbered buttons that hang the lantern, each at the foot of its hook's pole.
import ./hook_touch { Contact, HookTouch, Signal }
import ./lantern
import ./notebook
import ./pictures/cloth
import ./pictures/ring
import ./pictures/symbols { Forecast }
import ./play
import ./pointing
import ./rules/hooks { Hook }

// The buttons share this, since a touch may begin on one and end on another.
var touch = HookTouch()

// A press on the picture under the buttons may still send one of them its click, which mustn't pay.
pub fn note_press_elsewhere() { _ = @touch.follow(:down_elsewhere) }

fn describe(hook: Hook, forecast: Int?) -> Text {
  height = if hook.up > 0 { "high" } else if hook.up < 0 { "low" } else { "level" }
  name = "Hook {hook.number()}, {height}"
  count = forecast else return name
  "{name}, certain to settle {count.with_noun("cube", "cubes")} in doubt"
}

pub view HookButton(hook: Hook) {
  live place = ring.footing_of(hook, lantern.pose.yaw).at
  live forecast = notebook.clues?.forecast(hook)?.count()

  fn contact(event: PointerEvent) -> Contact {
    radius = event.width / 2.0
    Contact {
      hook,
      is_inside_circle: (event.x - radius).hypot(event.y - radius) <= radius,
      has_forecast: @forecast is not none,
      time_ms: event.time_stamp,
    }
  }

  fn follow_touch(signal: Signal) {
    if @touch.follow(signal) { play.hang_lantern(hook) }
  }

  <button
    class="hook plain"
    class.seen={play.game.seen.has(hook)}
    style.left="{@place.x / cloth.width * 100.0}%"
    style.top="{@place.y / cloth.height * 100.0}%"
    aria-label={describe(hook, @forecast)}
    aria-pressed={play.game.lantern == hook}
    on.pointerdown={if event.touch { follow_touch(:down(contact(event))) }}
    on.pointerenter={pointing.at_hook(hook)}
    on.pointerleave={
      pointing.stop()
      if event.touch { pointing.blur_hook() }
    }
    on.focus={pointing.focus_hook(hook)}
    on.blur={pointing.blur_hook()}
    on.contextmenu={
      if event.touch and @touch.is_on_hook() {
        follow_touch(:long_press)
        event.prevent_default()
      }
    }
    on.pointerup={if event.touch { follow_touch(:up(contact(event))) }}
    on.click={
      if event.touch { follow_touch(:click(contact(event))) } else { play.hang_lantern(hook) }

      // A touch gives it the focus too, which would leave its cubes picked out.
      pointing.blur_hook()
    }
  >
    "{hook.number()}"
    if @forecast is some(count) { <Forecast count={count}/> }
  </button>
}
