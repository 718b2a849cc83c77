import test_tabs { BrowserTab, becomes_true, css, open_tab, wait }
import ./helpers { SilentSpeaker, clap_and_hear, map, outcome, stand }

with test_tabs, Speaker = SilentSpeaker {}

test "the sound plays once, after the slow motion" {
  tab = open_tab("/")
  tab.set_frame_rate(5)
  tab.double_click("Clap")

  // The top step's echo takes 322 ms, which is 4.8 s in slow motion.
  wait(4800ms)
  expect Speaker.play.calls.is_empty() and Speaker.wake.calls.size > 0
  wait(3s)
  expect Speaker.play.calls.size == 1
  tab.click("Hear it again")
  expect Speaker.play.calls.size == 2
}

test "what's played is the clap, silence, and then the steps from the first to the last" {
  tab = open_tab("/")
  clap_and_hear(tab)
  samples = Speaker.play.calls[0].args.sound.samples

  // The paths are from 60.05 to 110.19 m long, and a clap lasts 576 samples.
  expect samples[10] != 0.0
  expect samples[576..].find_where(sample => sample != 0.0) == 8403 - 576
  expect samples.size == 15_421 + 576
}

test "a friend whom nothing reaches hears nothing" {
  tab = open_tab("/")
  tab.click("Whisper")
  clap_and_hear(tab)
  expect Speaker.play.calls[0].args.sound.samples.is_empty()
}

test "moving, turning or leaving in the slow motion calls the clap off" {
  tab = open_tab("/")
  tab.set_frame_rate(5)
  tab.press("space")
  wait(1s)
  expect tab.is_visible("Skip to sound")
  match each(0..3) {
    0 => tab.press_in(map, "left")
    1 => tab.type("Aim", "80")
    else => tab.click("Flutter")
  }

  wait(10s)
  tab.press_in(map, "enter")
  expect Speaker.play.calls.is_empty()
  expect tab.is_disabled("Hear it again") and tab.count(css("canvas")) == 0
}

test "each clap paints its front where the sound has got to, and its wake only behind that" {
  tab = open_tab("/")
  tab.click("Clap")
  tab.click("Skip to sound")
  wait(100ms)
  tab.click("Clap")
  wait(900ms)

  // That's 60 ms of the clap, less a frame or two, so it has gone about 20 m from x = 11.
  scale = tab.bounding_box(map).width / 64.0
  for x in [20.0, 29.0, 31.0, 33.0] {
    expect (tab.color_at(css("#front"), x * scale, 20.0 * scale).a > 0) == (x == 31.0)
  }

  for x in [20.0, 35.0] {
    expect (tab.color_at(css("#wake"), x * scale, 20.0 * scale).a > 0) == (x == 20.0)
  }
}

fn clock(tab: BrowserTab) -> Text { tab.texts(css(".clock")).join("") }

test "a clap that misses is shown to its end, in at most two seconds more" {
  set_time_limit(120s)
  tab = open_tab("/")
  tab.set_frame_rate(10)
  stand(tab, :long_way, 39.0, 7.0, 170)
  tab.click("Clap")

  // The first 235 ms take 3.5 s, and the front goes on until 736 ms.
  wait(3500ms)
  expect clock(tab) == "15× slower · 233 ms"
  wait(1800ms)
  expect clock(tab).starts_with("3.6× slower · 7") and Speaker.play.calls.is_empty()
  expect tab.attribute(css(".playhead"), "x1") == "100%"
  expect tab.texts(css(".time")).last() == "200 ms"
  wait(200ms)
  expect Speaker.play.calls.size == 1 and outcome(tab).contains("No path reached")
}

// How thickly a canvas is painted, across the place where that clap's front is after 700 ms.
fn paint_at_700_ms(tab: BrowserTab, canvas: Str) -> List<Int> {
  scale = tab.bounding_box(map).width / 64.0
  List.filled_by(5, i => tab.color_at(css(canvas), (13.16 + 0.05 * F64(i)) * scale, 7.38 * scale).a)
}

test "its front goes on, and leaves the same trail whether it's watched or skipped" {
  set_time_limit(120s)
  (watched, skipped) = (open_tab("/"), open_tab("/"))
  for tab in [watched, skipped] {
    tab.set_frame_rate(10)
    stand(tab, :long_way, 39.0, 7.0, 170)
    tab.click("Clap")
  }

  skipped.click("Skip to sound")
  wait(5s)
  expect paint_at_700_ms(watched, "#wake").sum() == 0
    and paint_at_700_ms(skipped, "#wake").sum() > 0
  watched.set_frame_rate(120)
  expect becomes_true(500ms, () => paint_at_700_ms(watched, "#front").sum() > 0)
  wait(1s)
  expect paint_at_700_ms(watched, "#wake") == paint_at_700_ms(skipped, "#wake")
}

test "a clap that leaves the plaza at once isn't drawn out" {
  tab = open_tab("/")
  tab.set_frame_rate(20)
  stand(tab, :long_way, 39.0, 7.0, 30)
  tab.click("Clap")

  // Its last ray leaves after 9.9 m. That's 29 ms, and with 15 more it takes 0.66 s to show.
  wait(800ms)
  expect Speaker.play.calls.size == 1
}
