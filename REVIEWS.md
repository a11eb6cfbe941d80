# Reviews

## 2027-01-09, of 1a754cc

I played the built page in headless Chromium, by mouse, keys and touch, and found one small bug.

### Bug: a second finger splits a rub into two steps

- **Input.** On a touch screen (390×800), open the first Ranger tent and hang the lantern on hook 1. Rub across the top of the shadow in one stroke, from (150, 170) to (490, 170) in the tent's 640-wide picture. Halfway, rest a second finger on the floor at (60, 500), as a child's other hand might, and keep it still. The stroke takes the model from 125 cubes to 99. Lift both fingers, and press Undo once.
- **Right answer.** 125 cubes, as without the second finger. The ticket says "A rub is still one step", and README.md says that a rub "is one step to undo unless another step, Undo or Redo interrupts it". The resting finger is none of those.
- **What it did.** Undo gave 106 cubes, from the middle of the stroke, and it took another to get 125. The same happens if the second finger rests on the wall or a curtain. Nothing is lost.

### For the owner to decide

README.md names both of these. They do what it says, but could hurt a player.

- **A tab can stop saving for good.** With two tabs on Cub, the first won tent 1 while storage was full. Room came back, and the second tab hung the lantern. The first tab's later moves weren't saved either, and a reload took it from tent 2 with 3 stars back to tent 1 with none. It did say "Your changes couldn't be saved on this device", but nothing says that making room won't help.
- **A damaged save restarts its level without a word.** With Cub's save at tent 7 and 15 stars cut short, the page opened on tent 1 with 0 stars and no message.

### Tried, with nothing found

- Undo and Redo: the ticket's case 7, and 400 random hooks, squares, rubs, refills, hints, checks, Undos and Redos against a plain list. Also their keys over the Give up dialog and after the Undo button is disabled, and with two tabs.
- Double clicks and double taps on the hooks, with and without reduced motion, and on Check and Next tent in seven windows on every level. None paid twice or skipped an ending.
- A rub that's let go outside the tent, and a change of level while pointing at a cube that the smaller block lacks.
- The hint's hook for 30 models, against a ray caster of my own.
- Full storage and then room again in one tab, and saves that are `null`, `[]` or falsely solved.
- Opening the first 40 Cub and Scout tents and the first 120 of Ranger, none of which took much over a second, and tent one billion.

I didn't try other browsers, a real touch screen or the sounds, and didn't make two tabs save one level at the same instant.

## 2027-01-09, of b5e8feb

The code is the same as in the review above, so I looked where that one didn't. I played the built page in headless Chromium and found four bugs, none of which loses a save. The worst is first. A cube is given as layer-row-column.

### Bug: resting a finger on a hook costs a shadow when it's lifted

- **Input.** On a touch screen (390×800), open the first Cub tent and tap hook 1. Rest a finger on the middle of hook 3 for three seconds to see its forecast, and lift it without sliding. Do the same on hook 5.
- **Right answer.** Still 1 shadow, with the lantern on hook 1. README.md says that "resting a finger on it picks out those cubes" and "That's free, but a tap still pays". Three seconds isn't a tap.
- **What it did.** It picked out the cubes, and then each lift hung the lantern and paid. That made 3 shadows, which Undo doesn't refund, and solving gave two stars in place of three. Rests of 0.6 to 6 seconds all paid. The project's test slides the finger off first, but neither README.md nor How to play tells a player to.
- **Limit.** The touch screen was emulated. A phone that takes a long press for something else may not pay.

### Bug: the advice asks for a cube to go when none can

- **Input.** In Ranger's tent 392, which I opened from a save, look from all eight hooks and carve every cube that's ruled out. That leaves 44, and the advice says "Find what can go without leaving any blue." Carve 2-3-2, which is in doubt and leaves no blue.
- **Right answer.** Advice that can be followed. The way on is to put 2-3-2 back and carve 2-2-2 and 2-4-2, which wins.
- **What it did.** It said "Your shadows match, but you have 1 cube too many. 3 of your cubes are in doubt. Find what can go without leaving any blue." I tried each of the 43 cubes, and carving any of them spoils a shadow. Hint and Check also say only that there's 1 cube too many. Nothing says that a cube has to go back.
- **How often.** It's the only such dead end in the first 400 Ranger tents.

### Bug: the mouse's Back button carves the model

- **Input.** Come to the game from another page. In the first Cub tent, hang the lantern on hook 1, point at the middle of the model, and press the mouse's Back button. Then go forward to the game.
- **Right answer.** 27 cubes, since the player only left the page.
- **What it did.** It carved the cube under the pointer as it left, and saved 26. Undo still worked on coming back, but a reload forgets the step. The Forward and middle buttons carve too.

### Bug: high contrast hides a button in the header

- **Input.** Open the page at 1280×800 with forced colors, as in Windows' contrast themes. I used Chromium's emulation.
- **Right answer.** Sound and How to play can both be seen.
- **What it did.** In the light theme, How to play is black on the night sky, and all but invisible. In the dark theme, Sound is, while it's on.

### Tried, with nothing found

- Double taps on "Keep trying" and "Got it", where a hook or the model lies under the button. None within half a second reached it. A second tap 0.7 s later pays for the hook, as in the review above.
- 500 quick random moves, switches of level, give-ups and new tents, with the animations on. After every ten, the tent, cards, plans and tally, and the model while in play, matched a fresh load of the same save.
- Keys with the focus on the Clues switch or lost after Next tent, over How to play, and with Ctrl, Alt or Meta. Also the number pad, Caps Lock, Undo on a Russian layout, and Enter held on Give up.
- Coming back by the browser's Back after another tab had played, storage cleared in mid-game, and storage refused altogether.
- 1,010 steps, of which just 1,000 could be undone and redone.
- A tap on the wall with the page zoomed, two fingers on the model, both mouse buttons at once on the wall, and a rub on Ranger with all eight cards showing.

I didn't try other browsers, a real touch screen, a pen, a screen reader or the sounds.
