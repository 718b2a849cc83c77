import test_tabs { BrowserTab }
import ../helpers { SilentSpeaker, map, names, open_workshop, stone_wall }
import ../speaker { Speaker }

with test_tabs, Speaker = SilentSpeaker {}

fn hold(tab: BrowserTab, key: Str, repeats: Int) {
  tab.key_down(key)
  for _ in 0..repeats { tab.key_repeat(key) }
  tab.key_up(key)
}

test "a held arrow goes on moving a piece, but O, Delete and B act once" {
  tab = open_workshop()
  for noun in ["wall", "column"] { tab.click("Add {noun}") }
  tab.focus(map)
  hold(tab, "o", repeats: 1)
  expect names(tab) == ["Stairway", "Wall 1", "Column 1 (off)"]
  hold(tab, "delete", repeats: 2)
  expect names(tab) == ["Stairway", "Wall 1"]
  hold(tab, "left", repeats: 2)
  expect stone_wall(tab) == "M 22.50 16.00 L 22.50 24.00"
  hold(tab, "b", repeats: 1)
  expect tab.attribute("Walk and aim", "aria-pressed") == "true"
}
