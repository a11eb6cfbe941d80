import test_tabs { BrowserTab, css, wait }
import ./helpers { carve_first_stack, hang, open_game, square, tent_color, text_of }
import ./rules/game { Game }
import ./rules/known_tents { known_stack }

with test_tabs

fn stars(tab: BrowserTab) -> Text? { tab.attribute(css(".ending .stars"), "aria-label") }

// The colors along a line across one half of the workbench.
fn colors_across(tab: BrowserTab, half: Int) -> List<Int> {
  box = tab.bounding_box(css("#model"))
  List.filled_by(7, i => {
    x = box.width * (F64(half) / 2.0 + F64(i + 1) / 16.0)
    tab.color_at(css("#model"), x, box.height * 0.55).g / 16
  })
}

test "solving within par wins three stars, and shows two stacks that turn together" {
  set_time_limit(120s)
  tab = open_game()
  for number in [1, 4] { hang(tab, number) }
  carve_first_stack(tab)
  tab.click("Check my model")
  expect text_of(tab, "h2") == "Solved in 2 shadows!" and stars(tab) == "3 of 3 stars"
  expect tab.has_text(css(".ending"), "the very same stack")

  before = colors_across(tab, 0)
  tab.point_at(css("#model"), 100.0, 100.0)
  tab.pointer_down()
  tab.point_at(css("#model"), 200.0, 100.0)
  tab.pointer_up()
  expect colors_across(tab, 0) != before and colors_across(tab, 0) == colors_across(tab, 1)
}

test "the ending says what three stars take after a lesser win, but not after giving up" {
  set_time_limit(120s)
  tab = open_game()
  for number in 1..=3 { hang(tab, number) }
  carve_first_stack(tab)
  tab.click("Check my model")
  expect stars(tab) == "2 of 3 stars"
  expect tab.is_visible("Three stars take 2 shadows or fewer, and no hint.")
  for button in ["Next tent", "Give up", "Show me"] { tab.click(button) }
  expect tab.is_visible("The outlined cubes are the ones that differ.")
  expect not tab.has_text(css(".ending"), "Three stars")
    and text_of(tab, "#stars") == "Cub: 2 stars"
}

test "a wrong guess shows the shadow that refutes it, and the game goes on" {
  set_time_limit(120s)
  tab = open_game()
  hang(tab, 2)
  carve_first_stack(tab)

  // From hook 2, neither of these changes shows.
  tab.click(square("2-1-1"))
  tab.click(square("3-2-2"))
  expect text_of(tab, ".advice").ends_with("Check your model!")
  tab.click("Check my model")
  expect text_of(tab, ".advice").starts_with("Not quite!") and text_of(tab, "#shadows") == "2 par 2"

  // The check's move of the lantern is the first of the three steps to go.
  for _ in 0..3 { tab.click("Undo") }
  tab.click("Hint")
  expect text_of(tab, ".advice") == "Your model matches from every hook. Check it!"
  tab.click("Check my model")
  expect stars(tab) == "2 of 3 stars"
}

test "the stacks spin by themselves at the end" {
  set_time_limit(120s)
  tab = open_game()
  tab.set_reduced_motion(false)
  tab.set_frame_rate(4)
  tab.click("Give up")
  tab.click("Show me")
  wait(1500ms)
  before = colors_across(tab, 1)
  wait(1500ms)
  expect colors_across(tab, 1) != before
}

test "the keyboard can tilt the real stack, to show what's under it" {
  set_time_limit(120s)
  tab = open_game()
  tab.click("Give up")
  tab.click("Show me")
  before = colors_across(tab, 1)
  for _ in 0..4 { tab.press("w") }
  expect colors_across(tab, 1) != before
}

test "pressing Enter twice on Check doesn't skip the ending" {
  set_time_limit(120s)
  tab = open_game()
  carve_first_stack(tab)
  tab.press_in("Check my model", "enter")
  tab.press("enter")
  expect tab.is_visible("Next tent")
}

// Opens the first Ranger tent with all the right cubes in place.
fn open_nearly_solved() -> BrowserTab {
  var game = Game(:ranger, 1)
  game.rework(known_stack(:ranger, 1))
  open_game(saved: game)
}

test "a different stack that throws the same shadows wins too" {
  set_time_limit(120s)
  tab = open_nearly_solved()
  for number in 1..=7 { hang(tab, number) }
  tab.click(square("3-3-3"))
  tab.click(square("2-4-2"))
  tab.click("Check my model")
  expect text_of(tab, "h2") == "Solved in 7 shadows!" and stars(tab) == "1 of 3 stars"
  expect tab.has_text(css(".ending"), "no shadow could tell")
}

test "the real stack shows only at the end, on its stump and to the right of the model" {
  set_time_limit(120s)
  tab = open_game()

  // The bottom layer is green, and the ghost that hides it is purple.
  hidden = tent_color(tab, 304.0, 527.0)
  expect hidden.b > hidden.g
  tab.click("Give up")
  tab.click("Show me")
  shown = tent_color(tab, 304.0, 527.0)
  expect shown.g > shown.b and shown.g > shown.r

  // The solid model fills its top left corner, where the real stack has no cubes.
  width = tab.bounding_box(css("#model")).width
  expect tab.color_at(css("#model"), width * 0.14, width * 0.25).r > 100
  expect tab.color_at(css("#model"), width * 0.64, width * 0.25).r < 70
}
