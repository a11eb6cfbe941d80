// Undo and Redo, which move the model and the lantern, and never refund a shadow or a hint.
part of game

import extra/undo { History }

// All that a step can change and Undo takes back.
pub data Position { model: Shape, lantern: Hook? }

pub fn Game.position(self) -> Position { Position { model: @model, lantern: @lantern } }

pub fn Game.undo(edit self, edit history: History<Position>) {
  claim identical(self, Game { ..old self, model: @model, lantern: @lantern })
  claim if @is_over() {
    identical(self, old self) and identical(history, old history)
  }

  var position = @position()
  if not @is_over() and history.undo(edit position) { @return_to(position) }
}

pub fn Game.redo(edit self, edit history: History<Position>) {
  claim identical(self, Game { ..old self, model: @model, lantern: @lantern })
  claim if @is_over() {
    identical(self, old self) and identical(history, old history)
  }

  var position = @position()
  if not @is_over() and history.redo(edit position) { @return_to(position) }
}

fn Game.return_to(edit self, position: Position) {
  // The game has been here before, so this shadow has been paid for.
  require if position.lantern is some(hook) { @seen.has(hook) }

  @rework(position.model)
  @lantern = position.lantern
}

// Nothing calls the functions below. They're functions because a claim can't make a move.

// Two steps, whatever they did and whatever came before, lead from `first` by `second` to `game`.
pub fn undo_goes_in_reverse(
  first: Game,
  second: Game,
  edit game: Game,
  edit history: History<Position>,
) -> ProofOnly<Bool> {
  proved require not game.is_over() and history.max_steps >= 2
  proved require first.level() == game.level() and second.level() == game.level()
  claim result

  history.record(first.position())
  history.record(second.position())
  game.undo(edit history)
  halfway = copy game
  game.undo(edit history)
  proof shape.is_just_its_cubes(halfway.model, second.model)
  proof shape.is_just_its_cubes(game.model, first.model)
  proof_only(halfway.position() == second.position() and game.position() == first.position())
}

pub fn redo_reverses_undo(edit game: Game, edit history: History<Position>) -> ProofOnly<Bool> {
  proved require history.can_undo()
  claim result

  before = copy game
  game.undo(edit history)
  game.redo(edit history)
  proof shape.is_just_its_cubes(game.model, before.model)
  proof_only(identical(game, before))
}
