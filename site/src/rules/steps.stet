// What a step is, and Undo and Redo, which never refund a shadow or a hint.
part of game

import extra/undo { History }
import ./strokes { Strokes }

// All that a step can change and Undo takes back.
pub data Position { model: Shape, lantern: Hook? }

pub fn Game.position(self) -> Position { Position { model: @model, lantern: @lantern } }

// The steps that can be undone and redone, and the strokes that may still add to the latest ones.
pub type Steps { history: History<Position>, strokes: Strokes }

pub fn Steps.new() -> Steps { Steps { history: History.new(), strokes: Strokes() } }

pub fn Steps.can_undo(self) -> Bool { @history.can_undo() }

pub fn Steps.can_redo(self) -> Bool { @history.can_redo() }

// A move is a step if it has changed the model or moved the lantern, and this returns whether it
// has. One that was `rubbed_by` a pointer is one step with the rest of that pointer's stroke.
pub fn Steps.record(edit self, take before: Position, after: Position, rubbed_by: Int?) -> Bool {
  if rubbed_by is some(pointer) { @strokes.rub(pointer) }
  if after == before { return false }
  match rubbed_by {
    some(pointer) => @join_latest(@strokes.carve(pointer), before)
    none => @interrupt_strokes(history => history.record(before))
  }

  true
}

// Records one step in place of the latest `count` and a move from `before`.
fn Steps.join_latest(edit self, count: Size, take before: Position) {
  // A History gives up a step only by undoing it. That moves `before` back, and not the game.
  for _ in 0..count { @history.undo(edit before) }
  @history.record(before)
}

// All but a rub reach the history through here, so that no stroke joins the steps on either side.
fn Steps.interrupt_strokes(edit self, change: fn(edit History<Position>)) {
  @strokes.interrupt()
  change(edit @history)
}

pub fn Steps.end_stroke(edit self, pointer: Int) { @strokes.end(pointer) }

pub fn Steps.forget(edit self) { @interrupt_strokes(history => history.clear()) }

pub fn Steps.undo(edit self, edit game: Game) {
  claim identical(game, Game { ..old game, model: game.model, lantern: game.lantern })

  @interrupt_strokes(history => game.undo(edit history))
}

pub fn Steps.redo(edit self, edit game: Game) {
  claim identical(game, Game { ..old game, model: game.model, lantern: game.lantern })

  @interrupt_strokes(history => game.redo(edit history))
}

fn Game.undo(edit self, edit history: History<Position>) {
  claim identical(self, Game { ..old self, model: @model, lantern: @lantern })
  claim if @is_over() {
    identical(self, old self) and identical(history, old history)
  }

  var position = @position()
  if not @is_over() and history.undo(edit position) { @return_to(position) }
}

fn Game.redo(edit self, edit history: History<Position>) {
  claim identical(self, Game { ..old self, model: @model, lantern: @lantern })
  claim if @is_over() {
    identical(self, old self) and identical(history, old history)
  }

  var position = @position()
  if not @is_over() and history.redo(edit position) { @return_to(position) }
}

fn Game.return_to(edit self, position: Position) {
  // The game has been here before, so this shadow has been paid for.
  require if position.lantern is some(hook) { @seen.has(hook) }

  @rework(position.model)
  @lantern = position.lantern
}

// Nothing calls the functions below. They're functions because a claim can't make a move.

// Two steps, whatever they did and whatever came before, lead from `first` by `second` to `game`.
pub fn undo_goes_in_reverse(
  first: Game,
  second: Game,
  edit game: Game,
  edit history: History<Position>,
) -> ProofOnly<Bool> {
  proved require not game.is_over() and history.max_steps >= 2
  proved require first.level() == game.level() and second.level() == game.level()
  claim result

  history.record(first.position())
  history.record(second.position())
  game.undo(edit history)
  halfway = copy game
  game.undo(edit history)
  proof shape.is_just_its_cubes(halfway.model, second.model)
  proof shape.is_just_its_cubes(game.model, first.model)
  proof_only(halfway.position() == second.position() and game.position() == first.position())
}

pub fn redo_reverses_undo(edit game: Game, edit history: History<Position>) -> ProofOnly<Bool> {
  proved require history.can_undo()
  claim result

  before = copy game
  game.undo(edit history)
  game.redo(edit history)
  proof shape.is_just_its_cubes(game.model, before.model)
  proof_only(identical(game, before))
}
