# Shadows on the Tent

A stack of cubes is hidden in a tent. Hang a lantern on one of eight hooks, study the shadow on the wall, and carve a solid block until it throws the same shadows. The fewer you need, the more stars you get. At the end, your model spins beside the real stack.

It's a web page that draws on a 2D canvas, written in Stet. Stet's pages are experimental, and this one has been tried only in Chromium.

    stet run --watch    # serves it at http://127.0.0.1:8080, and needs Node 22.15 or later
    stet test           # runs the tests, most of the page's in Chromium
    stet prove          # proves the claims
    stet release        # writes the site to site/dist

## Playing

1. **Hang the lantern.** Each new hook costs one shadow. Going back to one is free.
2. **Carve.** Red stripes are where your model blocks light that should get through, and blue is shadow that it's missing. Rub the stripes off the wall, tap cubes on the model, or switch squares in the plans of its layers. Drag the model to turn it. Shift or the right button uses the other tool.
3. **Check.** If your model is wrong only from hooks that you haven't tried, you're shown the worst of them, and that shadow counts. Any other check is free.

The keys 1 to 8 hang the lantern, and `?` lists the rest.

| Level | Block | Cubes | Par |
|-|-|-|-|
| Cub | 3×3×3 | 12 | 2 |
| Scout | 4×4×4 | 26 | 3 |
| Ranger | 5×5×5 | 42 | 4 |

Par is the fewest shadows that carve away as much as all eight would. Reasoning from the count, and from the stack being one piece, can beat it. On Ranger, up to two spare cubes may survive every shadow, and you have to reason those out. Solving within par and with no hint earns three stars, within two over par earns two, and any other solution earns one.

A level's tents come in the same order for everyone. The browser keeps one game for each level, and tabs on the same level share it. A save that can't be read starts a new game.

## The rules that it keeps

The brief left a few things open. "Connected" means face to face, and a stack may have overhangs. A model needn't be connected to be accepted. Two shapes "differ most" where the area shaded by just one of them is largest. A hint may choose a hook that you've already seen, and then costs no shadow.

Shadows aren't compared by pixels. Each hook's light is cut, in whole numbers, into beams whose rays all pass through the same cells, so any shape either stops a whole beam or lets it through. A shadow is the set of beams that are stopped.

**Proved,** for calls that return:

- The hidden stack is one piece, lies inside the block, and has exactly the stated number of cubes.
- A model is accepted if, and only if, it has that count and stops the same beams as the hidden stack from all eight hooks. The real stack is always accepted, and a solved game always has an accepted model.
- The hint picks a hook whose measured difference is the largest, and never one that already matches. It picks none only when all eight match.
- Rubbing the wall never removes a cube of the hidden stack, and never adds one.
- While a game is on, the hook that the lantern hangs from has been counted, and no hook is counted twice.
- A check never changes the model, and costs a shadow only if it shows one that doesn't match.

**Only tested:**

- That the beams are the true geometry, and that the measured difference is the area on the wall. Beams are compared with a separate ray caster for every hook and block size, and areas with a count of points.
- That the search for a stack ends, that the stack suits its level's par, and that rubbing carves all that it can.
- The stars, the advice and saving.
- What the page draws, and its controls. Page tests read back the figures and the canvases' pixels, and try interrupted gestures, double clicks, reloads, two tabs and a phone's screen.

No test listens to the sounds.

## The code

| In site/src | What it has |
|-|-|
| rules/ | Shapes, hooks, beams, puzzles and the game, with all the claims |
| pictures/ | The camera, and what's painted on each canvas |
| play, pointing, viewpoint | The page's state |
| advice, saves | What the page says, and what it keeps |
| The rest | The views, from app.stet down, with their motion and sound |

The page uses Stet's look, icons, dialog, tooltips, shortcuts, gestures and undo. It leaves out toasts, because the answer to a hint or a check has to stay in sight until the next move.
