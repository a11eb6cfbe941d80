// The advice under the model, and the buttons that ask for a hint or a verdict.
import icons { Icon }
import widgets/dialog
import ./advice
import ./notebook
import ./play

live looks_right = play.game.model.count() == play.level.cube_count
  and play.game.seen.all(hook => play.game.matches(hook))

action ask_to_give_up() {
  skip if running

  asked_about = play.puzzle_id
  detail = "You'll see the hidden stack, but you'll get no stars for this tent."
  if await dialog.confirm("Give up?", detail: detail, accept: "Show me", decline: "Keep trying") {
    // Another tab may have gone on to the next tent meanwhile.
    if play.puzzle_id == asked_about { play.give_up() }
  }
}

pub view Coach() {
  <div class="coach">
    <p class="advice" class.news={play.news is not none} role="status">
      {play.news else advice.advice(play.game, clues: notebook.clues)}
    </p>
    <div class="actions">
      <button class="ghost" on.click={ask_to_give_up()}>"Give up"</button>
      <button
        class="end"
        data-tip="Finds the most telling hook, and costs the third star"
        on.click={play.take_hint()}
      >
        <Icon name={icons.lightbulb}/>"Hint"
      </button>
      <button class.primary={@looks_right} on.click={play.check()}>
        <Icon name={icons.check}/>"Check my model"
      </button>
    </div>
  </div>
}
