#!/bin/sh
# Plants ways for a view to peek at the hidden stack in a copy of the project. The limits in
# package.stet have to refuse each one.
set -eu

copy=$(mktemp -d)
trap 'rm -rf "$copy"' EXIT
mkdir "$copy/site"
cp package.stet "$copy"
cp -R site/src site/public site/index.html site/style.css "$copy/site"
cd "$copy"

cat > site/src/peek.stet <<'STET'
import ./play
import ./rules/game

pub view Peek() { <p>"{by_a_proof()}"</p> }

fn by_a_proof() -> Bool {
  now = copy play.game
  var a = copy now, b = copy now
  if now.is_over() { return false }
  _ = game.hanging_tells_one_shadow(edit a, edit b, :one)
  a.matches(:one)
}
STET

cat > site/src/app.stet <<'STET'
import ./peek

view Page() { <peek.Peek/> }
STET

stet check > said 2>&1 || true
for name in hanging_tells_one_shadow; do
  if ! grep -q "peek.stet.*error.*$name" said; then
    cat said
    echo "A view may use $name."
    exit 1
  fi
done
