// The game in progress, and the moves that the player can make in it.
import ./advice
import ./rules/game { Steps }
import ./rules/hooks { Hook }
import ./rules/levels { Level }
import ./rules/shape { Cell, Shape }
import ./saves { pack }
import ./slots
import ./sound

live saved_games = slots.saved_games(on.outside_change: catch_up())

// The saved game that this tab's next move goes on from.
var last_save = @saved_games.game_at(@saved_games.last_level())

pub var game = saves.unpack(@saved_games.last_level(), @last_save)
var steps = Steps()

// The answer to a hint or a check, which stands until the next move.
pub var news: Text? = none

pub live level = @game.level()

// This changes whenever a different puzzle comes up.
pub live puzzle_id = (@level, @game.number())
pub live stars = @game.total_stars()
pub live can_undo = @steps.can_undo() and not @game.is_over()
pub live can_redo = @steps.can_redo() and not @game.is_over()

pub fn hang_lantern(hook: Hook) {
  if @game.lantern != hook { sound.clink() }
  make_move(() => {
    @game.hang_lantern(hook)
    none
  })
}

pub fn take_hint() {
  if @game.is_over() { return }
  make_move(() => {
    hook = @game.take_hint()
    advice.about_hint(hook, @game)
  })
}

pub fn check() {
  if @game.is_over() { return }
  make_move(() => {
    verdict = @game.check()
    if verdict == :accepted { sound.fanfare() }
    advice.about_verdict(verdict, @game)
  })
}

pub fn give_up() {
  @game.give_up()
  finish_move()
}

pub fn set_cube(cell: Cell, is_filled: Bool) {
  var model = copy @game.model
  model.set(cell, is_filled)
  change_model(model)
}

pub fn refill() { change_model(Shape.solid(@level.side)) }

fn change_model(model: Shape) {
  if model == @game.model { return }
  make_move(() => {
    @game.rework(model)
    none
  })
}

pub fn carve_along_beams(pointer: Int, patch_indexes: [Int]) {
  make_move(rubbed_by: pointer, () => {
    for index in patch_indexes { @game.carve_along_beam(index) }
    none
  })
}

pub fn end_stroke(pointer: Int) { @steps.end_stroke(pointer) }

// Every move that may be a step is made here. `move` changes the game, and returns any news.
fn make_move(rubbed_by: Int? = none, move: fn() -> Text?) {
  before = @game.position()
  answer = move()
  if @game.model != before.model { sound.knock(@game.model.count()) }
  is_step = @steps.record(before, @game.position(), rubbed_by)

  // A rub that carves nothing isn't a move, so it leaves the news and the save alone.
  if is_step or rubbed_by is none { finish_move(news: answer) }
}

pub fn undo() {
  if @game.is_over() { return }
  @steps.undo(edit @game)
  finish_move()
}

pub fn redo() {
  if @game.is_over() { return }
  @steps.redo(edit @game)
  finish_move()
}

pub fn choose_level(level: Level) {
  if level == @level { return }
  @saved_games.turn_to(level)
  open_level(level)
}

pub fn next_tent() {
  if not @game.is_over() { return }
  @game.go_to_next_tent()
  @steps.forget()
  finish_move()
}

fn finish_move(take news: Text? = none) {
  @news = news
  (played, based_on, saved) = (@level, copy @last_save, pack(@game))
  is_accepted = @saved_games.try_save(played, saved, based_on)

  // A frozen tab doesn't hear of other tabs' saves, so its move may be in a game that has gone on.
  if is_accepted { @last_save = saved } else { open_level(played) }
}

// Another tab has saved. If it played this level, its game replaces the one here.
fn catch_up() {
  saved = @saved_games.game_at(@level) else return
  if saved != @last_save { open_level(@level) }
}

fn open_level(level: Level) {
  @last_save = @saved_games.game_at(level)
  @game = saves.unpack(level, @last_save)
  @steps.forget()
  @news = none
}
