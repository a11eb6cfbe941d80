// A card for each shadow that has been seen, which says whether the model matches it.
import browser
import icons { Icon }
import ./pictures/drawing { Pen, density }
import ./pictures/tent
import ./pictures/wall
import ./play
import ./rules/hooks { Hook }

pub view Album() {
  <div class="album" role="group" aria-label="Shadows seen">
    for hook in play.game.seen key hook.name { <Card hook={hook}/> }

    // There's an empty frame for each shadow that's left before par.
    for _ in play.game.seen.size..play.level.par { <span class="frame"></span> }
  </div>
}

view Card(hook: Hook) {
  var pen: Pen? = none
  live shadow = wall.shadow_from(hook, play.game, tent.frame_of(hook))
  live matches = play.game.matches(hook)

  task paint {
    restart on @pen is none, @shadow

    if @pen is some(pen) { tent.draw_card(pen, @shadow) }
  }

  <button
    class="plain"
    aria-label="Shadow from hook {hook.number()}, {if @matches { "matched" } else { "not matched" }}"
    aria-pressed={play.game.lantern == hook}
    on.click={play.hang_lantern(hook)}
  >
    <canvas
      width={tent.card_size * density}
      height={tent.card_size * density}
      aria-hidden="true"
      on.mount={@pen = element.get_context("2d")}
    ></canvas>
    <span class="tag" class.matched={@matches}>
      "{hook.number()}"
      if @matches { <Icon name={icons.check}/> }
    </span>
  </button>
}
