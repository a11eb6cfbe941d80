#!/bin/sh
# Plants ways for a view to peek at the hidden stack in a copy of the project. The limits in
# package.stet have to refuse each one.
set -eu

copy=$(mktemp -d)
trap 'rm -rf "$copy"' EXIT
mkdir "$copy/site"
cp package.stet "$copy"
cp -R site/src site/public site/index.html site/style.css "$copy/site"
cd "$copy"

# These stand for whatever is added to the game or its saves later.
cat >> site/src/rules/game.stet <<'STET'

pub fn Game.new_question(self) -> Shape { @puzzle.secret.shape }

pub fn new_function(game: Game) -> Shape { game.puzzle.secret.shape }
STET

cat >> site/src/saves.stet <<'STET'

pub fn new_helper(edit game: Game) { game.give_up() }
STET

cat > site/src/peek.stet <<'STET'
import storage
import ./play
import ./rules/game
import ./saves
import ./slots

pub view Peek() {
  live stored = slots.saved_games(on.outside_change: {})
  live raw = storage.slot("shadows-on-the-tent-cub", "")

  <p>"{by_a_proof()} {by_moves()} {by_additions()} {@stored.game_at(:cub) is none} {@raw.value}"</p>
}

fn by_moves() -> Bool {
  var mine = saves.unpack(:cub, none)
  mine.hang_lantern(:one)
  _ = mine.take_hint()
  _ = mine.check()
  mine.give_up()
  mine.matches(:one)
}

fn by_additions() -> Bool {
  var mine = copy play.game
  saves.new_helper(edit mine)
  mine.new_question() == game.new_function(mine)
}

fn by_a_proof() -> Bool {
  now = copy play.game
  var a = copy now, b = copy now
  if now.is_over() { return false }
  _ = game.hanging_tells_one_shadow(edit a, edit b, :one)
  a.matches(:one)
}
STET

cat > site/src/app.stet <<'STET'
import ./peek

view Page() { <peek.Peek/> }
STET

stet check > said 2>&1 || true
allowed=
for name in unpack hang_lantern take_hint check give_up hanging_tells_one_shadow \
  new_question new_function new_helper saved_games slot
do
  grep -q "peek.stet.*error.*[.\`]$name\b" said || allowed="$allowed $name"
done

if [ -n "$allowed" ]; then
  cat said
  echo "A view may use:$allowed"
  exit 1
fi
