// Decides which touches pay for a hook.
import ./rules/hooks { Hook }

// A finger that stays on a forecast for this long is only looking at it.
const rest_ms = 500.0

// What a hook's button knows of a finger, at one of its events.
pub data Contact { hook: Hook, is_inside_circle: Bool, has_forecast: Bool, time_ms: F64 }

// A tap goes `down`, `up` and `click`. On a phone, a long one goes `down`, `long_press` and `up`.
pub type Signal = down(Contact) | down_elsewhere | long_press | up(Contact) | click(Contact)

// `start` is where the latest touch came down, if that was on a hook and it hasn't ended.
pub type HookTouch { start: Contact? = none, is_long_press: Bool = false }

pub fn HookTouch.new() -> HookTouch { HookTouch {} }

pub fn HookTouch.is_on_hook(self) -> Bool { @start is not none }

// Returns whether this signal ends a touch that pays for its hook.
pub fn HookTouch.follow(edit self, signal: Signal) -> Bool {
  match signal {
    :down(contact) => self = HookTouch {
      start: if contact.is_inside_circle { contact } else { none },
    }

    // A browser also gives a button the clicks that nearly hit it. One of those mustn't pass for
    // the end of an earlier touch, which slid off and so had no click of its own.
    :down_elsewhere => @start = none
    :long_press => @is_long_press = true
    :up(contact) => if @is_long_press and contact.is_inside_circle { return @end(contact) }
    :click(contact) => return @end(contact)
  }

  false
}

fn HookTouch.end(edit self, last: Contact) -> Bool {
  // This forgets the touch, so it pays only once if it has both a long press and a click.
  first = @start.take() else return false
  is_rest = (first.has_forecast or last.has_forecast) and last.time_ms - first.time_ms >= rest_ms

  // Another button may have slid under the finger as the ring turned.
  first.hook == last.hook and not is_rest
}
