// What each of the mouse's buttons does. A drag by any of them turns the model.
import browser

// A finger or a pen's tip counts as `left`, and a pen's eraser as `other`.
pub table Button | rubs_wall: Bool | taps_model: Bool | swaps_tool: Bool {
  left           | true            | true             | false
  right          | false           | true             | true
  middle         | false           | false            | false
  back           | false           | false            | false
  forward        | false           | false            | false
  other          | false           | true             | false
}

// The button that has just gone down or up.
pub fn button_of(event: PointerEvent) -> Button {
  match event.button {
    0 => :left
    1 => :middle
    2 => :right
    3 => :back
    4 => :forward
    else => :other
  }
}

// Buttons that overlap are one press, and only the last to be let go sends a pointerup. This says
// whether a pointermove is the last of left and right being let go, while another stays down.
pub fn is_letting_go(event: PointerEvent) -> Bool {
  if button_of(event) is not :left | :right { return false }
  held = browser.event_of(event.handle)?.as<MouseEvent>()?.buttons else return false
  left_and_right = 0b11
  (held & left_and_right) == 0
}
