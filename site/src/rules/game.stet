// One attempt at a puzzle: the model so far, the shadows that have been seen, and how it ended.
import ./clues { Clues }
import ./hooks { Hook }
import ./levels { Level }
import ./plane { Segment }
import ./puzzle { Puzzle }
import ./shadows { Patch, Shade, shade }
import ./shape { Cell, Shape, all_cells }

part clue_proofs
part secrecy
part steps

pub type Phase = playing | solved | given_up

pub type Verdict = accepted | wrong_count | wrong_at_seen_hook(Hook) | wrong_at_new_hook(Hook)

pub type Game {
  // This is private, so that the page learns of the hidden stack only by the methods below.
  puzzle: Puzzle,
  // The stars from the tents before this one.
  pub readonly earlier_stars: Int,
  pub readonly model: Shape,
  pub readonly seen: List<Hook> = [],
  pub readonly lantern: Hook? = none,
  pub readonly has_had_hint: Bool = false,
  pub readonly phase: Phase = :playing,
}
  // Tents count from 1, and each earlier one gave from no stars to three.
  claim @puzzle.number >= 1 and 0 <= @earlier_stars <= 3 * (@puzzle.number - 1)
  claim if @phase == :solved { @puzzle.accepts(@model) }
  claim every cell: Cell {
    if @model.has(cell) { cell.is_inside(@puzzle.level.side) }
  }
  // No shadow is free while the game is on, and none is counted twice.
  claim if @phase == :playing and @lantern is some(hook) { @seen.has(hook) }
  claim every later in 0..@seen.size {
    every earlier in 0..later { @seen[earlier] != @seen[later] }
  }

pub fn Game.new(level: Level, number: Int, earlier_stars: Int = 0) -> Game {
  proved require number >= 1 and 0 <= earlier_stars <= 3 * (number - 1)
  claim result.level() == level and result.number() == number
  claim result.earlier_stars == earlier_stars and result.phase == :playing
  claim result.seen.is_empty() and result.lantern is none and not result.has_had_hint
  claim every cell: Cell { result.model.has(cell) == cell.is_inside(level.side) }

  Game { model: Shape.solid(level.side), puzzle: Puzzle(level, number), earlier_stars }
}

pub fn Game.level(self) -> Level { @puzzle.level }

pub fn Game.number(self) -> Int { @puzzle.number }

pub fn Game.is_over(self) -> Bool { @phase != :playing }

// The hidden stack, once the player may see it.
pub fn Game.unveiled(self) -> Shape? {
  claim (result is none) == (@phase == :playing)
  claim if result is some(stack) { stack == @puzzle.secret.shape }

  if @is_over() { @puzzle.secret.shape } else { none }
}

// The patches of wall are the same for every stack of a level, so they give nothing away.
pub fn Game.patches(self, hook: Hook) -> [Patch] { @puzzle.patches(hook) }

pub fn Game.patches_near(self, segment: Segment, reach: F64, hook: Hook) -> List<Int> {
  @puzzle.patches_near(segment, reach, hook)
}

fn Game.may_show(self, hook: Hook) -> Bool { @is_over() or @seen.has(hook) }

// The shade of each of a hook's patches. The list is empty until that shadow has been counted.
pub fn Game.shades(self, hook: Hook) -> List<Shade> {
  claim if @may_show(hook) { result.size == @patches(hook).size }

  // The player is never told to carve where the stack has a shadow, or to fill where it has none.
  claim every i in 0..result.size {
    patch = @patches(hook)[i]
    (result[i] is :matched | :spill) == patch.is_shaded_by(@model)
      and (result[i] is :matched | :gap) == patch.is_shaded_by(@puzzle.secret.shape)
  }

  if not @may_show(hook) { return [] }
  @patches(hook).map(patch => {
    shade(patch.is_shaded_by(@model), patch.is_shaded_by(@puzzle.secret.shape))
  })
}

// Whether the model can be seen to match from this hook.
pub fn Game.matches(self, hook: Hook) -> Bool {
  claim result == (@may_show(hook) and @puzzle.is_matched(@model, hook))

  @may_show(hook) and @puzzle.difference(@model, hook) == 0
}

// There are clues from the first shadow until the game is over.
pub fn Game.clues(self) -> Clues? {
  claim (result is none) == (@phase != :playing or @seen.is_empty())
  claim if result is some(shown) {
    every cell in all_cells(@puzzle.level.side) {
      (shown.mark_of(cell) == :ruled_out) == clues.is_ruled_out(cell, @puzzle, @seen)
        and (shown.mark_of(cell) == :sure) == clues.is_sure(cell, @puzzle, @seen)
    }
  }

  // A clue is never wrong.
  claim if result is some(shown) {
    every cell: Cell {
      (if shown.mark_of(cell) == :sure { @puzzle.secret.shape.has(cell) })
        and (if shown.mark_of(cell) == :ruled_out { not @puzzle.secret.shape.has(cell) })
    }
  }

  if @is_over() or @seen.is_empty() { none } else { Clues(@puzzle, @seen) }
}

// Once the game is over, the lantern can go anywhere without changing the score.
pub fn Game.hang_lantern(edit self, hook: Hook) {
  spec is_charged = not old @is_over() and not (old @seen).has(hook)
  claim @lantern == hook
  claim @seen == if is_charged { old @seen + [hook] } else { old @seen }
  claim identical(self, Game { ..old self, seen: @seen, lantern: @lantern })

  if not @is_over() and not @seen.has(hook) { @seen.push(hook) }
  @lantern = hook
}

// The shadows that have been seen stay counted.
pub fn Game.take_down_lantern(edit self) {
  claim identical(self, Game { ..old self, lantern: none })

  @lantern = none
}

// Replaces the model with as much of this one as lies in the block.
pub fn Game.rework(edit self, model: Shape) {
  claim if old @is_over() { identical(self, old self) }
  claim identical(self, Game { ..old self, model: @model })
  claim @is_over() or every cell: Cell {
    @model.has(cell) == (model.has(cell) and cell.is_inside(@puzzle.level.side))
  }

  if @is_over() { return }
  @model = Shape.of(all_cells(@puzzle.level.side).filter(cell => model.has(cell)))
}

// Carves away every cube on the way to one of the wall's patches, if the lantern's light gets
// there.
pub fn Game.carve_along_beam(edit self, patch_index: Int) {
  // Whatever the light takes, it never takes a cube that belongs, and it never adds one.
  claim every cell: Cell {
    @model.has(cell) == (old @model).has(cell)
      or not (@model.has(cell) or @puzzle.secret.shape.has(cell))
  }

  claim identical(self, Game { ..old self, model: @model })
  claim if @is_over() or @lantern is none { identical(self, old self) }

  // It takes all the cubes in a beam that reaches the wall, and no others.
  claim if not @is_over() and @lantern is some(hook) {
    beam = @puzzle.patches(hook)[patch_index]
    every cell: Cell {
      is_lit = beam.cells.has(cell) and not beam.is_shaded_by(@puzzle.secret.shape)
      @model.has(cell) == ((old @model).has(cell) and not is_lit)
    }
  }

  hook = @lantern else return
  patch = @puzzle.patches(hook)[patch_index]
  if @is_over() or patch.is_shaded_by(@puzzle.secret.shape) { return }
  for cell in patch.cells { @model.set(cell, false) }
}

// Moves the lantern to where the model is most wrong. Returns none if all its shadows are right.
pub fn Game.take_hint(edit self) -> Hook? {
  claim if not old @is_over() { result == @puzzle.hint(@model) and @has_had_hint }
  claim if result is some(hook) { @lantern == hook }
  claim if old @is_over() { result is none and identical(self, old self) }

  // It costs the shadow that it shows, if that's a new one, and nothing else.
  claim match result {
    some(hook) => @seen == if (old @seen).has(hook) { old @seen } else { old @seen + [hook] }
    none => @seen == old @seen and @lantern == old @lantern
  }

  claim identical(self, Game {
    ..old self,
    seen: @seen,
    lantern: @lantern,
    has_had_hint: @has_had_hint,
  })

  if @is_over() { return none }
  @count_hint()
  hook = try @puzzle.hint(@model)
  @hang_lantern(hook)
  hook
}

pub fn Game.count_hint(edit self) {
  claim identical(self, Game { ..old self, has_had_hint: old @has_had_hint or not @is_over() })

  if not @is_over() { @has_had_hint = true }
}

// A mistake that the player could have seen costs nothing. Any other costs the shadow that shows
// it.
pub fn Game.check(edit self) -> Verdict {
  require not @is_over()
  claim (result == :accepted) == @puzzle.accepts(@model)
  claim (result == :accepted) == (@phase == :solved)
  claim (result == :wrong_count) == (@model.count() != @puzzle.level.cube_count)
  claim identical(self, Game { ..old self, seen: @seen, lantern: @lantern, phase: @phase })
  claim @phase != :given_up
  claim if result is :accepted | :wrong_count { @lantern == old @lantern }
  claim if result is :wrong_at_seen_hook(hook) | :wrong_at_new_hook(hook) {
    @lantern == hook and not @puzzle.is_matched(@model, hook)
  }

  claim @seen == if result is :wrong_at_new_hook(hook) { old @seen + [hook] } else { old @seen }
  claim if result is :wrong_at_seen_hook(hook) { (old @seen).has(hook) }

  // The player pays only if no shadow that they had would do, and then gets the worst there is.
  claim if result is :wrong_at_new_hook(shown) {
    (every hook in old @seen { @puzzle.is_matched(@model, hook) }) and every hook: Hook {
      @puzzle.difference(@model, hook) <= @puzzle.difference(@model, shown)
    }
  }

  if @model.count() != @puzzle.level.cube_count { return :wrong_count }
  if @seen.first_where(hook => not @matches(hook)) is some(hook) {
    @lantern = hook
    return :wrong_at_seen_hook(hook)
  }

  if @puzzle.hint(@model) is some(hook) {
    @hang_lantern(hook)
    return :wrong_at_new_hook(hook)
  }

  @phase = :solved
  :accepted
}

pub fn Game.give_up(edit self) {
  claim @phase == if old @is_over() { old @phase } else { :given_up }
  claim identical(self, Game { ..old self, phase: @phase })

  if not @is_over() { @phase = :given_up }
}

pub fn Game.stars(self) -> Int {
  claim 0 <= result <= 3 and (result > 0) == (@phase == :solved)
  claim (result == 3) == (result > 0 and @seen.size <= @puzzle.level.par and not @has_had_hint)
  claim (result == 1) == (result > 0 and @seen.size > @puzzle.level.par + 2)

  if @phase != :solved { return 0 }
  over_par = @seen.size - @puzzle.level.par
  if over_par <= 0 and not @has_had_hint { 3 } else if over_par <= 2 { 2 } else { 1 }
}

pub fn Game.total_stars(self) -> Int { @earlier_stars + @stars() }

pub fn Game.go_to_next_tent(edit self) {
  require @is_over()
  claim @level() == old @level() and @number() == old @number() + 1 and @phase == :playing
  claim @total_stars() == old @total_stars()
  claim @earlier_stars == old @earlier_stars + old @stars()

  // The new tent owes nothing for the last one.
  claim @seen.is_empty() and not @has_had_hint

  self = Game(@level(), @number() + 1, earlier_stars: @total_stars())
}
