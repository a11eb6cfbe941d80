// Proves what holds between the clues of two games, or of one game before and after a move.
part of game

pub proof fn clues_ignore_the_model(a: Game, b: Game) {
  require identical(a.puzzle, b.puzzle) and a.seen == b.seen and a.phase == b.phase

  claim identical(a.clues(), b.clues())
}

// Nothing calls this. It's a function because a claim can't make a move.
pub fn paying_settles_the_forecast(edit game: Game, hook: Hook, cell: Cell) -> ProofOnly<Bool> {
  proved require game.clues() is some(before)
    and before.forecast(hook) is some(cubes)
    and cubes.has(cell)
  claim result

  proof clues.forecast_comes_true(game.puzzle, game.seen, hook, cell)
  game.hang_lantern(hook)
  proof_only(game.clues() is some(after) and after.mark_of(cell) != :in_doubt)
}
