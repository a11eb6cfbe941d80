// Shadows on the Tent: rebuild a hidden stack of cubes from the shadows that it throws.
import icons { Icon }
import widgets/dialog
import widgets/tooltips
import ./album
import ./coach
import ./ending
import ./help
import ./layers
import ./notebook
import ./pictures/symbols { Symbol }
import ./play
import ./rules/levels { Level }
import ./sound
import ./stage
import ./workbench

view Page() {
  <div class="camp dark" on.keydown={help.press(event)}>
    <header>
      <h1>"Shadows on the Tent"</h1>
      <Progress/>
      <div class="extras"><notebook.Switch/><sound.Switch/><help.Help/></div>
    </header>
    <main>
      <section class="tent" aria-label="Tent">
        <stage.Stage/>
        <album.Album/>
      </section>
      <section class="bench" aria-label="Workbench">
        <Tally/>
        <workbench.Model/>
        if play.game.is_over() {
          <ending.Ending/>
        } else {
          <workbench.Tools/>
          <layers.Layers/>
          <coach.Coach/>
        }
      </section>
    </main>
    <dialog.ConfirmDialog/>
    <tooltips.Tooltips/>
  </div>
}

view Progress() {
  <p class="progress">
    <span id="number">"Tent {play.game.number()}"</span>
    <span id="stars">
      <Icon name={icons.star}/>"{play.level.title}: {play.stars.with_noun("star", "stars")}"
    </span>
  </p>
  <div class="segmented" role="group" aria-label="Level">
    for level in Level.all {
      <button aria-pressed={level == play.level} on.click={play.choose_level(level)}>
        "{level.title} "<small>"{level.side}×{level.side}×{level.side}"</small>
      </button>
    }
  </div>
}

view Tally() {
  <dl class="tally">
    <div><dt>"Hidden stack"</dt><dd>"{play.level.cube_count} cubes"</dd></div>
    <div class.even={play.game.model.count() == play.level.cube_count}>
      <dt>"Your model"</dt>
      <dd id="cubes">{play.game.model.count().with_noun("cube", "cubes")}</dd>
    </div>
    <div>
      <dt>"Shadows"</dt>
      <dd id="shadows">"{play.game.seen.size} " <small>"par {play.level.par}"</small></dd>
    </div>
    if notebook.clues is some(clues) {
      <div class="proved">
        <dt class="sr-only">"Cubes of the block"</dt>
        <dd><Symbol mark={:sure}/>"{clues.sure.count()} sure"</dd>
        <dd><Symbol mark={:in_doubt}/>"{clues.in_doubt.count()} in doubt"</dd>
      </div>
    }
  </dl>
}
