// The game in progress, and the moves that the player can make in it.
import extra/undo
import ./advice
import ./rules/game { Game }
import ./rules/hooks { Hook }
import ./rules/puzzle { Puzzle }
import ./rules/shape { Cell, Shape }

pub var game = Game(Puzzle(:cub, 1))
var history = undo.History<Shape>.new()

// The answer to a hint or a check, which stands until the next move.
pub var news: Text? = none

pub live level = @game.puzzle.level
pub live can_undo = @history.can_undo() and not @game.is_over()
pub live can_redo = @history.can_redo() and not @game.is_over()

pub fn hang_lantern(hook: Hook) {
  @game.hang_lantern(hook)
  finish_move()
}

pub fn take_hint() {
  if @game.is_over() { return }
  hook = @game.take_hint()
  finish_move(news: advice.about_hint(hook, @game))
}

pub fn check() {
  if @game.is_over() { return }
  verdict = @game.check()
  finish_move(news: advice.about_verdict(verdict, @game))
}

pub fn give_up() {
  @game.give_up()
  finish_move()
}

pub fn set_cube(cell: Cell, is_filled: Bool) {
  var model = copy @game.model
  model.set(cell, is_filled)
  change_model(model)
}

pub fn refill() { change_model(Shape.solid(@level.side)) }

fn change_model(model: Shape) {
  if model == @game.model { return }
  @history.record(@game.model)
  @game.rework(model)
  finish_move()
}

// One rub is one step to undo, so `is_new_step` is false once it has carved something. Returns
// whether this part of it did.
pub fn carve_along_beams(patch_indexes: [Int], is_new_step: Bool) -> Bool {
  before = copy @game.model
  for index in patch_indexes { @game.carve_along_beam(index) }
  if @game.model == before { return false }
  if is_new_step { @history.record(before) }
  finish_move()
  true
}

pub fn undo() {
  var model = copy @game.model
  if @history.undo(edit model) { @game.rework(model) }
  finish_move()
}

pub fn redo() {
  var model = copy @game.model
  if @history.redo(edit model) { @game.rework(model) }
  finish_move()
}

fn finish_move(take news: Text? = none) { @news = news }
