import test_tabs { BrowserTab, css, open_tab }
import ../challenges/stage { Stage }
import ../helpers { clap_and_hear, drag, shown_path, stand }

with test_tabs

test "from the side, a path climbs from the ear to its step" {
  tab = open_tab("/")
  clap_and_hear(tab)
  tab.type("Path", "72")
  expect tab.attribute(css(".shown-climb"), "d") == "M -30.00 -1.50 L 21.30 -21.60 L -30.00 -1.50"
  expect tab.count(css(".climb")) == 14 and tab.is_visible("From the side")
  tab.click("Flutter")
  expect not tab.is_visible("From the side")
}

fn numbers(tab: BrowserTab, target: Str, attribute: Str) -> List<F64> {
  text = tab.attribute(target, attribute) else panic("it has no such attribute")
  text.split(' ').list().filter_map(word => word.to_float())
}

// The corners of a path that aren't in the drawing.
fn cut_off(tab: BrowserTab, path: Str) -> List<(F64, F64)> {
  [left, top, width, height] = numbers(tab, css("figure svg"), "viewBox") else panic("no viewBox")
  course = numbers(tab, path, "d")
  List
    .filled_by(course.size / 2, i => (course[2 * i], course[2 * i + 1]))
    .filter(((x, y)) => not (left < x < left + width and top < y < top + height))
}

test "a path that goes back to the curved wall is shown whole, and so is the top step" {
  set_time_limit(120s)
  tab = open_tab("/")
  tab.click("Free play")
  clap_and_hear(tab)
  tab.type("Path", "56")
  expect shown_path(tab).contains("88.4 m · 257.8 ms")
    and shown_path(tab).contains("step 1 → curve")
  expect numbers(tab, css(".shown-climb"), "d")[4].is_near(-44.0, 0.5)
  expect cut_off(tab, css(".shown-climb")) == []

  // The top step is 16.5 m up, and ends as far east.
  [left, top, width, _] = numbers(tab, css("figure svg"), "viewBox") else panic("no viewBox")
  expect top < -16.5 and left + width > 16.49
}

test "every path that the side view draws fits in it" {
  set_time_limit(180s)

  // These go west of both people by a column, a wall and the curve, and then east of the stairs.
  (stage, x, y, bearing, guest) = each<(Stage, F64, F64, Int, (F64, F64)?)>(
    (Stage.chirp, 11.7, 10.8, 190, none),
    (Stage.corner, 25.0, 7.0, 192, none),
    (Stage.free_play, 19.0, 11.0, 194, some((9.0, 20.0))),
    (Stage.free_play, 34.0, 15.0, 100, some((62.5, 24.0))),
  )
  tab = open_tab("/")
  stand(tab, stage, x, y, bearing)
  if guest is some(place) {
    tab.click("Let a friend listen")
    drag(tab, (10.0, 18.0), place)
  }

  clap_and_hear(tab)
  for line in 1..=tab.count(css(".climb")) {
    expect cut_off(tab, css(":nth-child({line} of .climb)")) == []
  }

  var shown = 0
  for number in 1..=(tab.attribute("Path", "max")?.to_int() else 0) by 9 {
    tab.type("Path", "{number}")
    if tab.count(css(".shown-climb")) == 0 { continue }
    expect cut_off(tab, css(".shown-climb")) == []
    shown += 1
  }

  expect shown > 0
}
