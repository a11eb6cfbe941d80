# Reviews

## 2027-01-09, of 1a754cc

I played the built page in headless Chromium, by mouse, keys and touch, and found one small bug.

### Bug: a second finger splits a rub into two steps

- **Input.** On a touch screen (390×800), open the first Ranger tent and hang the lantern on hook 1. Rub across the top of the shadow in one stroke, from (150, 170) to (490, 170) in the tent's 640-wide picture. Halfway, rest a second finger on the floor at (60, 500), as a child's other hand might, and keep it still. The stroke takes the model from 125 cubes to 99. Lift both fingers, and press Undo once.
- **Right answer.** 125 cubes, as without the second finger. The ticket says "A rub is still one step", and README.md says that a rub "is one step to undo unless another step, Undo or Redo interrupts it". The resting finger is none of those.
- **What it did.** Undo gave 106 cubes, from the middle of the stroke, and it took another to get 125. The same happens if the second finger rests on the wall or a curtain. Nothing is lost.

### For the owner to decide

README.md names both of these. They do what it says, but could hurt a player.

- **A tab can stop saving for good.** With two tabs on Cub, the first won tent 1 while storage was full. Room came back, and the second tab hung the lantern. The first tab's later moves weren't saved either, and a reload took it from tent 2 with 3 stars back to tent 1 with none. It did say "Your changes couldn't be saved on this device", but nothing says that making room won't help.
- **A damaged save restarts its level without a word.** With Cub's save at tent 7 and 15 stars cut short, the page opened on tent 1 with 0 stars and no message.

### Tried, with nothing found

- Undo and Redo: the ticket's case 7, and 400 random hooks, squares, rubs, refills, hints, checks, Undos and Redos against a plain list. Also their keys over the Give up dialog and after the Undo button is disabled, and with two tabs.
- Double clicks and double taps on the hooks, with and without reduced motion, and on Check and Next tent in seven windows on every level. None paid twice or skipped an ending.
- A rub that's let go outside the tent, and a change of level while pointing at a cube that the smaller block lacks.
- The hint's hook for 30 models, against a ray caster of my own.
- Full storage and then room again in one tab, and saves that are `null`, `[]` or falsely solved.
- Opening the first 40 Cub and Scout tents and the first 120 of Ranger, none of which took much over a second, and tent one billion.

I didn't try other browsers, a real touch screen or the sounds, and didn't make two tabs save one level at the same instant.
