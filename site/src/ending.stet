// How the game went, once it's over.
import icons { Icon }
import ./play
import ./rules/game { Game }

fn headline(game: Game) -> Text {
  if game.phase == :given_up { return "Here's the hidden stack" }
  "Solved in {game.seen.size.with_noun("shadow", "shadows")}!"
}

fn comparison(game: Game) -> Str {
  if game.unveiled() == game.model { return "Your model is the very same stack." }
  if game.phase == :given_up { return "The outlined cubes are the ones that differ." }
  "The outlined cubes differ, but no shadow could tell, so your model counts."
}

fn go_on() {
  play.next_tent()
  Window.scroll_into_view("tent")
}

pub view Ending() {
  <div class="ending" role="status">
    if play.game.phase == :solved { <Stars count={play.game.stars()}/> }
    <h2 tabindex="-1" autofocus>{headline(play.game)}</h2>
    <p>{comparison(play.game)}</p>
    <p class="muted">"Drag to spin the two together. Every hook is free to try now."</p>
    if play.game.stars() is 1 | 2 {
      <p class="muted">"Three stars take {play.level.par} shadows or fewer, and no hint."</p>
    }
  </div>
  <button class="primary next" on.click={go_on()}>
    "Next tent"<Icon name={icons.arrow_right}/>
  </button>
}

view Stars(count: Int) {
  <div class="stars" role="img" aria-label="{count} of 3 stars">
    for star in 1..=3 {
      <span class.won={star <= count}><Icon name={icons.star}/></span>
    }
  </div>
}
