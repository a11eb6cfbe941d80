// The instructions, and the keyboard shortcuts that they list.
import icons { Icon }
import widgets/dialog
import widgets/shortcuts { Command }
import ./pictures/symbols { Forecast, Symbol }
import ./play
import ./rules/hooks { Hook }
import ./viewpoint

type Order = undo | redo | turn_left | turn_right | tilt_up | tilt_down | hang(Hook) | show_help

const listed: List<Command<Order>> = [
  Command { id: :turn_left, label: "Turn the model left", keys: "a" },
  Command { id: :turn_right, label: "Turn the model right", keys: "d" },
  Command { id: :tilt_up, label: "Tilt the model up", keys: "w" },
  Command { id: :tilt_down, label: "Tilt the model down", keys: "s" },
  Command { id: :undo, label: "Undo", keys: "mod+z" },
  Command { id: :redo, label: "Redo", keys: "mod+shift+z" },
  Command { id: :show_help, label: "How to play", keys: "?" },
]

const for_hooks: List<Command<Order>> = Hook.all.map(hook => {
  Command { id: Order.hang(hook), label: "Hook {hook.number()}", keys: "{hook.number()}" }
})

var listener = shortcuts.Listener()
var is_open = false

pub fn press(event: KeyEvent) {
  order = @listener.press(event, listed + for_hooks) else return
  match order {
    :undo => play.undo()
    :redo => play.redo()
    :turn_left => viewpoint.turn_by(-24.0, 0.0)
    :turn_right => viewpoint.turn_by(24.0, 0.0)
    :tilt_up => viewpoint.turn_by(0.0, -24.0)
    :tilt_down => viewpoint.turn_by(0.0, 24.0)
    :hang(hook) => play.hang_lantern(hook)
    :show_help => @is_open = true
  }
}

pub view Help() {
  <button
    class="icon ghost"
    aria-label="How to play"
    data-tip="How to play"
    on.click={@is_open = true}
  >
    <Icon name={icons.circle_question_mark}/>
  </button>
  if @is_open {
    <dialog.Dialog class="help" aria-label="How to play" on.close={@is_open = false}>
      <h2 tabindex="-1" autofocus>"How to play"</h2>
      <p>
        "The hidden stack is one piece, with its cubes joined face to face. Rebuild it from as few shadows as you can."
      </p>
      <Steps/>
      <p>
        "Undo takes back your last change to the model or move of the lantern, but shadows and hints still count."
      </p>
      <p class="muted">
        "Finish within par and without a hint for three stars. Up to two shadows over par earns two."
      </p>
      <CluesLegend/>
      <details>
        <summary>"Keys"</summary>
        <p>
          "1 to 8 hang the lantern. In the layers, the arrow keys move and Space switches a cube."
        </p>
        <shortcuts.Sheet commands={listed}/>
      </details>
      <button class="primary" on.click={@is_open = false}>"Got it"</button>
    </dialog.Dialog>
  }
}

view Steps() {
  <ol>
    <li>
      <strong>"Hang the lantern. "</strong>
      "Each new hook costs one shadow, and going back is free. Cubes near the lantern throw bigger shadows."
    </li>
    <li>
      <strong>"Carve. "</strong>
      "Rub the stripes off the wall, tap cubes on your model, or switch squares in its layers."
      <ul class="legend">
        <li><i class="matched"></i>"Both your model and the hidden stack shade this."</li>
        <li><i class="spill"></i>"Only your model does, so carve."</li>
        <li><i class="gap"></i>"Only the hidden stack does, so put a cube back."</li>
      </ul>
    </li>
    <li>
      <strong>"Check. "</strong>
      "Any model with the right count and the right shadows from all eight hooks wins. "
      "If yours is wrong from a hook that you haven't tried, you're shown that shadow, and it counts."
    </li>
  </ol>
}

view CluesLegend() {
  <h3>"Clues"</h3>
  <p>"After your first shadow, every cube gets a mark."</p>
  <ul class="legend marks">
    <li>
      <Symbol mark={:ruled_out}/>
      <span><strong>"Ruled out. "</strong>"Light shines through here, so carve it away."</span>
    </li>
    <li>
      <Symbol mark={:sure}/>
      <span>
        <strong>"Sure. "</strong>"No other cube could make its bit of shadow, so keep it."
      </span>
    </li>
    <li>
      <Symbol mark={:in_doubt}/>
      <span>
        <strong>"In doubt. "</strong>"Your shadows can't tell yet. Think, or try another hook."
      </span>
    </li>
    <li>
      <Forecast count={4}/>
      <span>
        <strong>"Forecast. "</strong>
        "A hook with this tag will clear up 4 question marks, or maybe more. Point at it to see which. "
        "Resting a finger on it for half a second or more is free, but a quick tap costs a shadow."
      </span>
    </li>
  </ul>
  <p class="muted">
    "Marks don't count the cubes or check that they join up. That's your job! "
    "Clues are free and never cost a star. The Clues switch at the top hides them."
  </p>
}
