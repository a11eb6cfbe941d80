// Paints the inside of the tent, and lays the hooks' buttons over it.
import browser
import ./hook_buttons { HookButton }
import ./lantern
import ./pictures/cloth
import ./pictures/drawing { Pen, density }
import ./pictures/tent { Tent }
import ./pictures/wall
import ./play
import ./pointing
import ./rubbing
import ./rules/hooks { Hook }

live shadow =
  play.game.lantern.map(hook => { wall.shadow_from(hook, play.game, tent.frame_of(hook)) })

live picture = Tent {
  side: play.level.side,
  pose: lantern.pose,
  hook: play.game.lantern,
  glow: lantern.glow,
  unveiled: play.game.unveiled(),
  pointed: pointing.cube,
}

pub view Stage() {
  var pen: Pen? = none

  task paint {
    restart on @pen is none, @picture, @shadow

    if @pen is some(pen) { @picture.draw(pen, @shadow) }
  }

  <div class="stage">
    <rubbing.Scene on.press={hook_buttons.note_press_elsewhere()}>
      <canvas
        id="tent"
        width={cloth.width * density}
        height={cloth.height * density}
        role="img"
        aria-label="The inside of the tent"
        on.mount={@pen = element.get_context("2d")}
      ></canvas>
    </rubbing.Scene>
    if play.game.lantern is none { <Invitation/> }
    for hook in Hook.all { <HookButton hook={hook}/> }
  </div>
}

view Invitation() {
  <div class="invitation">
    <p class="large">"Someone has hidden a stack of {play.level.cube_count} cubes in here."</p>
    <p>"Hang the lantern on a numbered hook to see its shadow."</p>
  </div>
}
