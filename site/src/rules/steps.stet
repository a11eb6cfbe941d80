// Undo and Redo, which move the model and the lantern, and never refund a shadow or a hint.
part of game

import extra/undo { History }

// All that a step can change and Undo takes back.
pub data Position { model: Shape, lantern: Hook? }

pub fn Game.position(self) -> Position { Position { model: @model, lantern: @lantern } }

pub fn Game.undo(edit self, edit history: History<Position>) {
  var position = @position()
  if not @is_over() and history.undo(edit position) { @return_to(position) }
}

pub fn Game.redo(edit self, edit history: History<Position>) {
  var position = @position()
  if not @is_over() and history.redo(edit position) { @return_to(position) }
}

fn Game.return_to(edit self, position: Position) {
  // The game has been here before, so this shadow has been paid for.
  require if position.lantern is some(hook) { @seen.has(hook) }

  @rework(position.model)
  @lantern = position.lantern
}
