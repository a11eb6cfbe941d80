// The game in progress, and the moves that the player can make in it.
import extra/undo
import ./advice
import ./rules/game { Position }
import ./rules/hooks { Hook }
import ./rules/levels { Level }
import ./rules/shape { Cell, Shape }
import ./rules/strokes { Strokes }
import ./saves { pack }
import ./slots
import ./sound

live saved_games = slots.saved_games(on.outside_change: catch_up())

// The saved game that this tab's next move goes on from.
var last_save = @saved_games.game_at(@saved_games.last_level())

pub var game = saves.resume(@saved_games.last_level(), @last_save)
var history = undo.History<Position>.new()
var strokes = Strokes()

// The answer to a hint or a check, which stands until the next move.
pub var news: Text? = none

pub live level = @game.level()

// This changes whenever a different puzzle comes up.
pub live puzzle_id = (@level, @game.number())
pub live stars = @game.total_stars()
pub live can_undo = @history.can_undo() and not @game.is_over()
pub live can_redo = @history.can_redo() and not @game.is_over()

pub fn hang_lantern(hook: Hook) {
  if @game.lantern != hook { sound.clink() }
  before = @game.position()
  @game.hang_lantern(hook)
  record_step(before)
  finish_move()
}

pub fn take_hint() {
  if @game.is_over() { return }
  before = @game.position()
  hook = @game.take_hint()
  record_step(before)
  finish_move(news: advice.about_hint(hook, @game))
}

pub fn check() {
  if @game.is_over() { return }
  before = @game.position()
  verdict = @game.check()
  record_step(before)
  if verdict == :accepted { sound.fanfare() }
  finish_move(news: advice.about_verdict(verdict, @game))
}

pub fn give_up() {
  @game.give_up()
  finish_move()
}

pub fn set_cube(cell: Cell, is_filled: Bool) {
  var model = copy @game.model
  model.set(cell, is_filled)
  change_model(model)
}

pub fn refill() { change_model(Shape.solid(@level.side)) }

fn change_model(model: Shape) {
  if model == @game.model { return }
  before = @game.position()
  @game.rework(model)
  record_step(before)
  sound.knock(model.count())
  finish_move()
}

pub fn end_stroke(pointer: Int) { @strokes.end(pointer) }

pub fn carve_along_beams(pointer: Int, patch_indexes: [Int]) {
  @strokes.rub(pointer)
  var before = @game.position()
  for index in patch_indexes { @game.carve_along_beam(index) }
  if @game.model == before.model { return }

  // One step takes the place of those that this carving joins, and goes back to before them all.
  for _ in 0..@strokes.carve(pointer) { @history.undo(edit before) }
  @history.record(before)
  sound.knock(@game.model.count())
  finish_move()
}

// A move is a step only if it has changed the model or moved the lantern.
fn record_step(take before: Position) {
  if @game.position() == before { return }
  @history.record(before)
  @strokes.interrupt()
}

fn forget_steps() {
  @history.clear()
  @strokes.interrupt()
}

pub fn undo() {
  if @game.is_over() { return }
  @game.undo(edit @history)
  @strokes.interrupt()
  finish_move()
}

pub fn redo() {
  if @game.is_over() { return }
  @game.redo(edit @history)
  @strokes.interrupt()
  finish_move()
}

pub fn choose_level(level: Level) {
  if level == @level { return }
  @saved_games.turn_to(level)
  resume(level)
}

pub fn next_tent() {
  if not @game.is_over() { return }
  @game.go_to_next_tent()
  forget_steps()
  finish_move()
}

fn finish_move(take news: Text? = none) {
  @news = news
  (played, before, saved) = (@level, copy @last_save, pack(@game))
  is_kept = @saved_games.keep(played, saved, before)

  // A frozen tab doesn't hear of other tabs' saves, so its move may be in a game that has gone on.
  if is_kept { @last_save = saved } else { resume(played) }
}

// Another tab has saved. If it played this level, its game replaces the one here.
fn catch_up() {
  saved = @saved_games.game_at(@level) else return
  if saved != @last_save { resume(@level) }
}

fn resume(level: Level) {
  @last_save = @saved_games.game_at(level)
  @game = saves.resume(level, @last_save)
  forget_steps()
  @news = none
}
