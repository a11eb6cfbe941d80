# Shadows on the Tent

Shadows on the Tent is a puzzle for children, and for anyone who likes to think in three dimensions. A stack of cubes is hidden in a tent. You hang a lantern on one of eight hooks, study the shadow on the wall, and carve a solid block until it throws the same shadows. The fewer shadows you need, the more stars you get.

## Running it

The game is a web page that draws on a 2D canvas, and is written in Stet. You need Stet, and Node 22.15 or later. Run this in the project's folder, and open http://127.0.0.1:8080.

    stet run --watch

Stet's pages are experimental, and this one has been tried only in Chromium.

## Your first tent

On your first visit, the page opens on tent 1 of Cub, the easiest level. The hidden stack has 12 cubes, and your model is a solid block of 27.

1. **Click hook 2.** The lantern moves there, and the stack's dark shadow falls on the wall. The red stripes around it are where your model blocks light that should get through.
2. **Drag over the red stripes until none are left.** That carves away the cubes that were in the light's way, and leaves 14. The advice begins "Your shadows match, but you have 2 cubes too many."
3. **Click hook 4.** The first shadow left 4 cubes in doubt, and this hook's tag, "?4", promises to settle all four.
4. **Rub off the new stripes.** That leaves 12 cubes, and the advice says "The count is right, and your shadows match. Check your model!"
5. **Click Check my model.** The page says "Solved in 2 shadows!", you win three stars, and your model spins beside the real stack.

Click Next tent to play another.

## The rules

### Winning

The hidden stack is one piece, with its cubes joined face to face, and it may have overhangs. Any model wins if it has as many cubes and throws the same shadows from all eight hooks, even if it isn't one piece.

- **Each new hook costs one shadow,** and is then counted. Going back to a counted hook is free.
- **Check** is free, unless your model is wrong only from hooks that you haven't tried. Then you're shown the worst of them, and that shadow counts. It isn't a hint.
- **Hint** moves the lantern to the hook where the area shaded by just one of the two shapes is largest. It costs a shadow only if that hook is new.

| Level | Block | Cubes | Par |
|-|-|-|-|
| Cub | 3×3×3 | 12 | 2 |
| Scout | 4×4×4 | 26 | 3 |
| Ranger | 5×5×5 | 42 | 4 |

A win within par and with no hint earns three stars, one within two over par earns two, and any other earns one. Giving up earns none. Each level has its own stars, and the header says whose it's showing.

Par is the fewest shadows that carve away as much as all eight would. You can beat it by reasoning from the count, and from the stack being one piece. On Ranger, up to two spare cubes may survive every shadow, and you have to reason those out.

Until the game is over, and apart from a hint or a check, the page shows nothing of the stack but its count and the counted shadows. Anyone who runs the code can still work out a stack from its tent's number.

### Carving

Red stripes mean that a cube has to go, and blue is shadow that your model is missing. You can change the model in three places.

- **On the wall,** a tap or a rub carves all along its path, with either tool. Only the mouse's left button does that.
- **On the model,** a tap carves a cube or puts one back, and Shift or the right button uses the other tool. A drag turns the model.
- **In the plans** of the layers, each square switches its cube.

The keys 1 to 8 hang the lantern, A, D, W and S turn and tilt the model, and `?` lists the rest. The mouse's middle, Back and Forward buttons never change the game.

While the lantern hangs and the game is on, a finger on the wall rubs in any direction and never scrolls. It carves nothing if it only trembles, or if it taps while another finger is on the wall. The floor and the curtains still scroll, and a finger that comes down on the floor never carves.

### Undo and Redo

A step is a change to the model or a move of the lantern, whether by a hook's button, its key, a shadow's card, Hint or Check. Anything else isn't a step and leaves Redo alone, such as choosing the hook where the lantern already hangs.

A stroke on the wall lasts from when the mouse or a finger starts to slide until it's lifted. If it carves, it's one step, along with all that other fingers carve meanwhile, unless another step, Undo or Redo interrupts it. A finger that carves nothing is only resting, so strokes that follow one another stay separate steps.

Undo takes back the steps in reverse order, and puts the model and the lantern where they were, even if that takes the lantern down. Redo does a step again for free, until a new step is taken. Both are saved, and both clear the answer to a hint or a check. Once the game is over, they do nothing.

**Undo refunds nothing,** or you could look from every hook for free. A shadow stays counted, with its card and its clues, and a hint still costs its star. If the lantern is down while shadows are counted, the advice says that going back to one is free, unless they all match.

The latest 1,000 steps are kept. They're forgotten on a reload, a change of level or a new tent, and when the tab takes up another tab's progress.

### Clues and advice

From the first shadow until the game is over, each cube of the block has a mark, whether or not it's in your model.

| Mark | Kind | When |
|-|-|-|
| ✕ | Ruled out | Light from a counted hook reaches the wall through it. |
| ✓ | Sure | It isn't ruled out, and some part of a counted shadow, however small, could be thrown by no other cube that isn't ruled out. |
| ? | In doubt | Any other cube. |

Marks come from all the counted shadows together, including those from a hint or a check. They never depend on your model, never reason from the count or from the stack being one piece, and forbid no move. They show on the model and in every square of the plans, and the tally says how many cubes of the block are sure and in doubt.

Each hook that isn't counted has a **forecast**, such as "?6", of how many cubes in doubt it's certain to settle. Those are the ones that some of its light would meet without meeting any other cube that isn't ruled out. It may settle more, so a hook that shows 0 can still be chosen. Pointing at the hook, focusing it or resting a finger on it picks out those cubes for free, even ones that you've carved.

When every counted shadow matches and your model has too many cubes, the advice says how many of your cubes are in doubt, though the answers to Hint and Check don't. If carving any one would spoil a counted shadow, the advice ends "None can go yet. Put one back, and try others." It ends that way after any number of shadows, and with Clues on or off.

The Clues switch hides the marks, the forecasts and the counts of them. It's one setting for all levels and tabs, has a storage key of its own, and is on unless that key can be read and says off. Switching isn't a move. Clues are free, aren't a hint, and aren't saved. A clue must never be wrong, never tell what the counted shadows don't, and never change your model, shadows, stars or saved games.

### Touching a hook

A touch pays only for the button whose circle it came down in, so a near miss costs nothing. A finger is resting if it stays down for half a second or more, on a hook that shows a forecast when it comes down or when it's lifted. Lifting it ends the picking out, and isn't a move. A hook without a forecast takes a touch of any length. A mouse, a pen or a key may be held for any time, and still pays.

### Screens

On a phone of 390×800 or a tablet of 1024×600, the wall, the hooks, their forecasts, the whole model, the tally, the Clues switch, the advice, Hint and Check are in sight together. The plans of the layers may need scrolling.

With forced colors, as in Windows' contrast themes, the night sky goes and the controls take the theme's colors. A counted hook has a double rim, and the pictures keep their own colors.

### Saves and their limits

The browser keeps one game for each level, each under its own key, so nothing that happens to one touches another. A level's tents come in the same order for everyone, and two may hide the same stack, as Cub's 168 and 212 do. A save knows its stack only by the tent's number, so a tent's stack must never change.

- **Tabs on the same level share its game.** If a tab has missed another's progress, as a frozen one does, its next move is dropped and it takes up the newer game. If two tabs save the same level within a few milliseconds, one move may be lost, since a browser has no lock on its storage.
- **A move that finds no room is saved later,** with the next move or change of level that does. But if another tab has saved that level meanwhile, the first plays it unsaved until it's reloaded, even once there's room.
- **A damaged save restarts just its own level, without a word.** A save is damaged if it can't be read, or has a tent below 1 or above a billion, or stars that the earlier tents couldn't have given. If the level last played can't be read, the page opens on Cub.
- **The old version's save is still read,** a level at a time, and is never written. It kept all three levels under one key. Once a level has had a move saved under its own key, its part of the old save is ignored, even if a tab of the old version goes on writing there.

## What's proved

Shadows aren't compared by pixels. Each hook's light is cut, in whole numbers, into beams whose rays all pass through the same cells, so any shape either stops a whole beam or lets it through. A shadow is the set of beams that are stopped.

These are proved for calls that return.

- **The stack** is one piece, lies inside the block, has exactly the stated number of cubes, and is the one that's given out at the end.
- **Each beam** of a counted shadow was cut for that hook and level, and is shaded by whether the model stops it and whether the stack does. While a game is on, the lantern's hook has been counted, and none is counted twice.
- **A model wins** just when it has the stack's count and stops the same beams from all eight hooks, as the real stack does. Once a game is over, no move changes its model or its score.
- **A hint** picks a hook whose measured difference is the largest, and none if all eight match. It costs a shadow just when that hook is new.
- **A check** never changes the model, and says "wrong count" just when that's so. It costs a shadow only if the count is right, every counted shadow matches and the model is still wrong, and then it shows the worst hook.
- **Rubbing** a beam that reaches the wall removes just the cubes in it, so it never removes one of the stack's.
- **Undo and Redo** change only the model and the lantern. Two Undos take back the last two steps in reverse order, and a Redo reverses an Undo. Longer runs are only tested. That the hook they return to has been counted is checked on every call.
- **The clues** are as defined above, in terms of beams. A sure cube is in the stack, and a ruled-out one isn't. Once a hook is paid for, no cube that it forecast is in doubt.
- **The advice** ends "None can go yet. Put one back, and try others." just when the rule above says, while a game is on.
- **The secret is kept.** If two stacks of a level throw the same counted shadows, the same play gets the same shadows, matches, clues and stars from both while the game is on. That leaves out a hint, a check that costs a shadow or wins, and any question that isn't listed in rules/secrecy.stet.
- **The stars** are as described above, and carry on to the next tent, which starts with no shadows and no hint. Whatever a save holds, the tent's number is at least 1, with up to three stars for each earlier tent.
- **A saved game comes back** with its tent, its earlier stars, its model and its lantern, up to tent one billion. That it keeps just its counted shadows, its hint and how it ended is only tested, though this tent's stars depend on those. So is its trip through the browser's storage.
- **Saving a game** replaces only the one that it went on from, or a missing or damaged one. The old save is never chosen over a game that was read from the level's own key.
- **Saving a level or a setting** changes no other level's game. That's proved of a stand-in for the browser's storage, and doesn't say that the settings leave each other alone. That a game goes to its own level's key is checked on every save, and that nothing else is written is only tested.

No proof says what's drawn, which beams are under the pointer, or that the page hands the rules the right values.

The compiler checks that code outside rules/ can't read a game's stack or make a puzzle, and that a view asks the game only the questions that package.stet lists. Whoever adds to that list has to add to the proof of secrecy. play.stet, saves.stet, slots.stet and rules/ are trusted not to pass the stack on. The compiler also checks that the Clues switch can't save a move, and that only slots.stet and the two switches use storage.

## What's only tested

- The beams, the areas, the hint's choice, the clues, the wall's pixels, taps and rubs agree with a separate ray caster, for every hook and level.
- The search for a stack ends, the stack suits its level's par, and rubbing the whole wall carves all that it can.
- Tents stay the same. Three stacks of each level are written out, and the first 25 of each have a fingerprint.
- The page keeps the secret, when pairs of tents are played side by side. Cub's pairs share two shadows, but Scout's and Ranger's are compared only before the first.
- Steps, strokes, Undo and Redo follow the rules above, in random orders of moves and of three fingers.
- Reloads, damaged saves and full storage go as described above, even with three tabs on three levels at once.
- The hooks' buttons are at least 30 pixels across, 4 apart and off the wall in nine windows, and their forecasts cover no other button. All that's needed to play is in sight together in five small windows.
- A touch pays for the right hook, and looking at a forecast isn't a move, even by a phone's long press as Chromium emulates it.
- The middle, Back and Forward buttons change no save, and Back and Forward still leave the page.
- With forced colors, each control has a contrast of 3 to 1, and on can be told from off. That leaves out the squares that are dimmed while a forecast's cubes are picked out.
- The page shows the right pictures, clues and other advice, and its controls work. The tests play the example above, and win each level from the solid block.

No test listens to the sounds.

## The code

    stet test              # runs the tests, most of the page's in Chromium
    stet test --scripts    # also runs the scripts in test/
    stet prove             # proves the claims
    stet release           # writes the site to site/dist

| In site/src | What it has |
|-|-|
| rules/ | Shapes, hooks, beams, puzzles, clues, the game, its steps and strokes, with most of the claims |
| pictures/ | The camera, and what's painted on each canvas |
| play, notebook, pointing, viewpoint, lantern | The page's state |
| mouse, hook_touch, rubbing | What each of the mouse's buttons does, which touch pays for a hook, and what a pointer does on the wall |
| advice, saves, apart, slots, keys | What the page says, what it keeps, and where |
| The rest | The views, from app.stet down, with their motion and sound |

The page tests are filed by subject, share their steps in helpers.tests, and name a cube as layer-row-column. The scripts in test/ that end in .mjs drive the built page through chromium.mjs, since a page test has no long press, no other mouse buttons and no forced colors, and is too slow for a thousand steps.

The page uses Stet's look, icons, dialog, tooltips, shortcuts, gestures and undo. It leaves out toasts, because the answer to a hint or a check has to stay in sight until the next move. A forecast isn't a tooltip, because all seven have to show at once, and on a touch screen too.
