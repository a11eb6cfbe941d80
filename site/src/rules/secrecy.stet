// Proves that a game in progress gives away nothing about the hidden stack but its count and the
// shadows that were counted. Each proof compares two games that differ only in the rest. Each
// method that package.stet opens to the views needs a line here, apart from the tent's `number`.
part of game

import ./shadows { is_same_shadow }

// Both games are on, and the player has done and seen the same in each. Their tents and stacks may
// differ in any way that the counted shadows don't show.
spec fn look_alike(a: Game, b: Game) -> Bool {
  a.phase == :playing
    and identical(b, Game { ..a, puzzle: b.puzzle })
    and a.puzzle.level == b.puzzle.level
    and every hook in a.seen { throw_same_shadow(a, b, hook) }
}

spec fn throw_same_shadow(a: Game, b: Game, hook: Hook) -> Bool {
  is_same_shadow(a.patches(hook), a.puzzle.secret.shape, b.puzzle.secret.shape)
}

pub proof fn questions_tell_nothing(a: Game, b: Game, hook: Hook, segment: Segment, reach: F64) {
  require look_alike(a, b)

  claim a.unveiled() is none and b.unveiled() is none
  claim a.level() == b.level() and a.is_over() == b.is_over()
  claim a.stars() == b.stars() and a.total_stars() == b.total_stars()
  claim identical(a.patches(hook), b.patches(hook))
  claim a.patches_near(segment, reach, hook) == b.patches_near(segment, reach, hook)
  claim a.shades(hook) == b.shades(hook)
  claim a.matches(hook) == b.matches(hook)
  claim identical(a.clues(), b.clues())

  clues.follow_from_shadows(a.puzzle, b.puzzle, a.seen)
}

// Nothing calls the functions below. They're functions because a claim can't make a move.

pub fn reworking_tells_nothing(edit a: Game, edit b: Game, model: Shape) -> ProofOnly<Bool> {
  proved require look_alike(a, b)
  claim result

  a.rework(model)
  b.rework(model)
  proof_only(look_alike(a, b))
}

pub fn rubbing_tells_nothing(edit a: Game, edit b: Game, index: Int) -> ProofOnly<Bool> {
  proved require look_alike(a, b)
  claim result

  prove if a.lantern is some(hook) {
    identical(a.patches(hook), b.patches(hook)) and throw_same_shadow(a, b, hook)
  }

  a.carve_along_beam(index)
  b.carve_along_beam(index)
  proof shape.is_just_its_cubes(a.model, b.model)
  proof_only(look_alike(a, b))
}

pub fn hanging_tells_one_shadow(edit a: Game, edit b: Game, hook: Hook) -> ProofOnly<Bool> {
  proved require look_alike(a, b)
  claim result

  a.hang_lantern(hook)
  b.hang_lantern(hook)
  proof_only(look_alike(a, b) == throw_same_shadow(a, b, hook))
}

// Undo and Redo change a game only in this way.
pub fn returning_tells_nothing(edit a: Game, edit b: Game, position: Position) -> ProofOnly<Bool> {
  proved require look_alike(a, b)
  claim result

  a.return_to(position)
  b.return_to(position)
  proof_only(look_alike(a, b))
}

// A check that costs nothing and doesn't end the game can't be used to probe the other hooks.
pub fn free_check_tells_nothing(edit a: Game, edit b: Game) -> ProofOnly<Bool> {
  proved require look_alike(a, b)
  claim result

  prove every hook in a.seen {
    a.puzzle.is_matched(a.model, hook) == b.puzzle.is_matched(b.model, hook)
  }

  (for_a, for_b) = (a.check(), b.check())
  is_free = for_a is :wrong_count | :wrong_at_seen_hook(_)
  proof_only(not is_free or (for_a == for_b and look_alike(a, b)))
}
