// The mouse's left and right buttons play the game. Its middle, Back and Forward buttons never do.
import browser

pub fn is_browsers_button(event: PointerEvent) -> Bool { event.button is 1 | 3 | 4 }

// Buttons that overlap are one press, and only the last to be let go sends a pointerup. This says
// whether a pointermove is the game's button being let go, while one of the browser's stays down.
pub fn is_letting_go(event: PointerEvent) -> Bool {
  if event.button is not 0 | 2 { return false }
  held = browser.event_of(event.handle)?.as<MouseEvent>()?.buttons else return false
  left_and_right = 0b11
  (held & left_and_right) == 0
}
