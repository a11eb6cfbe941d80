// Decides how much rubbing is one step to undo, however many fingers are on the wall. A stroke that
// carves is one step with all that's carved while it lasts. One that never does is only resting.

// `steps` is how many of the latest steps have had some carving during this stroke.
data Stroke { steps: Size = 0, has_carved: Bool = false }

// The strokes that are under way, by their pointers' ids.
pub type Strokes { under_way: Map<Int, Stroke> }

pub fn Strokes.new() -> Strokes { Strokes { under_way: Map() } }

// A stroke begins when its pointer first rubs the wall, by a slide or a tap.
pub fn Strokes.rub(edit self, pointer: Int) {
  if not @under_way.has(pointer) { @under_way[pointer] = Stroke {} }
}

// Returns how many of the latest steps become one with what this pointer has just carved.
pub fn Strokes.carve(edit self, pointer: Int) -> Size {
  @under_way[pointer].has_carved = true
  joined = @under_way.values().filter(it => it.has_carved).map(it => it.steps).max()
    else panic("this one has carved")

  // The joined steps and this carving are now one step, and it came during every stroke. A stroke
  // that's only resting may have seen earlier steps too, which stay apart until it carves.
  for _, edit stroke in @under_way {
    left_apart = max(stroke.steps - joined, 0)
    stroke.steps = left_apart + 1
  }

  joined
}

pub fn Strokes.end(edit self, pointer: Int) { _ = @under_way.swap_remove(pointer) }

// After another step, an Undo or a Redo, the rest of each stroke starts afresh.
pub fn Strokes.interrupt(edit self) {
  for _, edit stroke in @under_way { stroke = Stroke {} }
}
