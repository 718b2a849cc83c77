import test_tabs { css, open_tab }

with test_tabs

test "each tab shows its own challenge and plaza" {
  tab = open_tab("/")
  expect tab.texts(css("h2")) == ["The bird in the stairs"]
  expect tab.count(css(".tread")) == 72 and tab.count(css(".stone circle")) == 30
  tab.click("Whisper")
  expect tab.texts(css("h2")) == ["The whispering gallery"]
  expect tab.count(css(".tread")) == 0
  expect tab.attribute(css(".stone path"), "d") == "M 5.59 35.61 A 27 27 0 1 1 58.41 35.61"
}
