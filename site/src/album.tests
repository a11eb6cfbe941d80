import test_tabs { BrowserTab, css }
import ./helpers { carve_first_stack, hang, open_game, square, text_of }

with test_tabs

// Hook 2 throws the top left cube at the front here, and no cube of the secret.
fn is_corner_red(tab: BrowserTab) -> Bool {
  card = css(".album button:last-of-type canvas")
  width = tab.bounding_box(card).width
  tab.color_at(card, width * 0.2, width * 0.25).g < 170
}

test "the cards come in the order seen, and keep up with the model" {
  set_time_limit(120s)
  tab = open_game()
  expect tab.count(css(".album .frame")) == 2
  for number in [4, 2] { hang(tab, number) }
  expect text_of(tab, ".album .tag") == "4|2" and tab.count(css(".album .frame")) == 0
  expect text_of(tab, ".album .matched") == "" and is_corner_red(tab)
  carve_first_stack(tab)
  expect text_of(tab, ".album .matched") == "4|2" and not is_corner_red(tab)

  // This extra cube shows from hook 4, and not from hook 2.
  tab.click(square("2-1-1"))
  expect text_of(tab, ".album .matched") == "2"
  tab.click("Shadow from hook 4, not matched")
  expect text_of(tab, ".hook[aria-pressed=true]") == "4" and text_of(tab, "#shadows") == "2 par 2"
}

test "each card shows its own hook's shadow" {
  set_time_limit(120s)
  tab = open_game()
  for number in [4, 2] { hang(tab, number) }

  // Near the bottom right, the secret shades the wall from hook 2, and not from hook 4.
  reds = ["first", "last"].map(which => {
    card = css(".album button:{which}-of-type canvas")
    width = tab.bounding_box(card).width
    tab.color_at(card, width * 0.75, width * 0.72).r
  })

  expect reds[0] > 200 and reds[1] < 70
}
