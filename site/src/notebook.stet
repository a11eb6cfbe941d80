// The clues that the page shows, and the switch that hides them.
import storage
import ./keys
import ./play
import ./rules/clues { Clues }

live is_on = storage.slot(keys.clues, true)

// Every view gets its clues from here, so the switch hides them all.
pub live clues: Clues? = if @is_on.value { play.game.clues() } else { none }

pub view Switch() {
  // Switching isn't a move.
  claim never uses play.finish_move

  <label class="clues-switch">
    "Clues"
    <input type="checkbox" role="switch" checked={@is_on.value} on.change={@is_on.set(checked)}/>
  </label>
}
