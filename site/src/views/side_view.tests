import test_tabs { css, open_tab }
import ../helpers { clap_and_hear }

with test_tabs

test "from the side, a path climbs from the ear to its step" {
  tab = open_tab("/")
  clap_and_hear(tab)
  tab.type("Path", "72")
  expect tab.attribute(css(".shown-climb"), "d") == "M -30.00 -1.50 L 21.30 -21.60 L -30.00 -1.50"
  expect tab.count(css(".climb")) == 14 and tab.is_visible("From the side")
  tab.click("Flutter")
  expect not tab.is_visible("From the side")
}
