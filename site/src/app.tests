import test_tabs { BrowserTab, css, open_tab }
import ./challenges/samples { winning_stances }
import ./helpers { Phone, clap_and_hear, map, outcome, readings, stand, tab_of }

with test_tabs

test "each tab shows its own challenge and plaza" {
  tab = open_tab("/")
  expect tab.texts(css("h2")) == ["The bird in the stairs"]
  expect tab.count(css(".tread")) == 72 and tab.count(css(".stone circle")) == 30
  tab.click("Whisper")
  expect tab.texts(css("h2")) == ["The whispering gallery"]
  expect tab.count(css(".tread")) == 0
  expect tab.attribute(css(".stone path"), "d") == "M 5.59 35.61 A 27 27 0 1 1 58.41 35.61"
}

test "a hint stays hidden until it's asked for, in each plaza" {
  tab = open_tab("/")
  tab.click("Hint")
  expect tab.is_visible(css("details p"))
  tab.click("Flutter")
  expect not tab.is_visible(css("details p"))
}

test "the help opens and closes" {
  tab = open_tab("/")
  tab.click("How it works, and keys")
  expect tab.is_visible("Walk north")
  tab.click("Close")
  expect not tab.is_visible("Walk north")
}

test "the help opens at its top, even if it's taller than the screen" {
  tab = open_tab("/")
  (width, height) = each((360, 680), (680, 360))
  tab.resize(width, height)
  tab.click("How it works, and keys")
  expect tab.bounding_box(css("dialog h2")).y > tab.bounding_box(css("dialog")).y
}

test "on a phone the page fits, with the map and the Clap button on one screen" {
  tab = open_tab("/")
  tab.resize(360, 680)
  expect tab.bounding_box("Clap").y + tab.bounding_box("Clap").height < 680.0
  clap_and_hear(tab)
  expect not tab.overflows_horizontally(css("html"))
}

fn all_tabs() -> List<Text> { Stage.all.map(tab_of) }

test "on a phone, every tab shows, and so does a win, with the map and the Clap button" {
  tab = open_tab("/")

  // A phone's pixels are too coarse to drag to this very spot.
  stand(tab, :chirp, 32.0, 20.0, 90)
  phone = Phone(tab, 390, 800)
  clap_and_hear(tab)
  expect outcome(tab).contains("You did it.")
  expect readings(tab) == ["72", "7.8", "75"]
  expect phone.shows(all_tabs() + [map, "Clap", css("#outcome")])
}

test "in every challenge, a phone shows whether a clap won, even under the hint" {
  set_time_limit(180s)
  (stage, x, y, bearing) = each(winning_stances)
  tab = open_tab("/")
  phone = Phone(tab, 390, 800)

  // A tick makes a tab wider.
  tab.store(
    :local,
    "progress",
    `{"won":["chirp","flutter","whisper","arcade","corner","mirrors","long_way"]}`,
  )
  expect tab.count(css(".tick")) == 7
  expect Set.of(all_tabs().map(target => tab.bounding_box(target).y.to_fixed(0))).size == 2
  always_there = all_tabs() + [map, "Clap"]
  tab.click(tab_of(stage))
  tab.click("Hint")
  clap_and_hear(tab)
  expect outcome(tab).contains("No") and phone.shows(always_there + [css("#outcome")])

  stand(tab, stage, x, y, bearing)
  clap_and_hear(tab)
  expect phone.shows(always_there + [css("#outcome strong")])
  tab.click("Hint")
  expect phone.shows(always_there + [css("#outcome")])
}

test "on a phone, the workshop's map shows above whichever tool is in use" {
  set_time_limit(120s)
  tab = open_tab("/")
  phone = Phone(tab, 390, 800)
  tab.click("Workshop")
  expect all_tabs().size == 9 and phone.shows(all_tabs() + [map, "Clap"])

  // The focus goes down the page and back up, and scrolls it.
  down = ["Add wall", "On", "Step height", "Start over", "How it works, and keys"]
  for tool in down[..] + ["On", "Piece", "Clap"] {
    tab.focus(tool)
    box = tab.bounding_box(map)
    expect phone.shows([map, tool]) and tab.bounding_box(tool).y >= box.y + box.height
  }

  expect not tab.overflows_horizontally(css("html"))
}

const parts: List<(Text, Text)> = [
  ("task", css("section:has(> h2)")),
  ("map", map),
  ("controls", css("[aria-label=Controls]")),
  ("verdict", css("[aria-label=Verdict]")),
  ("friend", css("[aria-label='Free play']")),
  ("tools", css("[aria-label=Building]")),
  ("chart", css("[aria-label=Echoes]")),
  ("side view", css("figure")),
  ("help", css("button.link")),
]

// The names of the page's parts, from the top, of those that start this far right or farther.
fn order_of_parts(tab: BrowserTab, left: F64 = 0.0) -> Text {
  parts
    .filter(((_, target)) => tab.count(target) > 0 and tab.bounding_box(target).x >= left)
    .sorted_by(((_, target)) => tab.bounding_box(target).y)
    .map(((name, _)) => name)
    .join(", ")
}

test "upright, the page is one column, with the map under the task" {
  set_time_limit(120s)
  tab = open_tab("/")
  (width, height) = each((390, 800), (768, 1024))
  tab.resize(width, height)
  expect order_of_parts(tab) == "task, map, controls, verdict, chart, side view, help"
  tab.click("Free play")
  expect order_of_parts(tab) == "task, map, controls, chart, friend, side view, help"
  tab.click("Workshop")
  expect order_of_parts(tab) == "task, map, controls, friend, tools, chart, side view, help"
}

test "sideways, and in a low window, all the rest is beside the map" {
  set_time_limit(120s)
  tab = open_tab("/")
  (width, height) = each((844, 390), (1366, 450))
  tab.resize(width, height)
  edge = tab.bounding_box(map).x + tab.bounding_box(map).width
  expect order_of_parts(tab, left: edge) == "task, controls, verdict, chart, side view, help"
  tab.click("Free play")
  expect order_of_parts(tab, left: edge) == "task, controls, friend, chart, side view, help"
  tab.click("Workshop")
  expect order_of_parts(tab, left: edge) == "task, controls, friend, tools, chart, side view, help"
}

test "random use breaks nothing" {
  set_time_limit(180s)
  tab = open_tab("/")
  tab.set_frame_rate(4)
  tab.run_random_steps(60)
  expect tab.count(css("h1")) == 1
}

test "random building breaks nothing" {
  set_time_limit(180s)
  tab = open_tab("/")
  tab.set_frame_rate(4)
  for _ in 0..10 {
    if tab.is_visible("Close") { tab.click("Close") }
    tab.click("Workshop")
    tab.run_random_steps(8)
  }

  expect tab.count(css("h1")) == 1
}
