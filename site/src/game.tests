import test_tabs { css, open_tab, wait }
import ./helpers { SilentSpeaker, clap_and_hear, map }

with test_tabs, Speaker = SilentSpeaker {}

test "the sound plays once, after the slow motion" {
  tab = open_tab("/")
  tab.set_frame_rate(5)
  tab.double_click("Clap")

  // The top step's echo takes 322 ms, which is 4.8 s in slow motion.
  wait(4800ms)
  expect Speaker.play.calls.is_empty() and Speaker.wake.calls.size > 0
  wait(3s)
  expect Speaker.play.calls.size == 1
  tab.click("Hear it again")
  expect Speaker.play.calls.size == 2
}

test "what's played is the clap, silence, and then the steps from the first to the last" {
  tab = open_tab("/")
  clap_and_hear(tab)
  samples = Speaker.play.calls[0].args.sound.samples

  // The paths are from 60.05 to 110.19 m long, and a clap lasts 576 samples.
  expect samples[10] != 0.0
  expect samples[576..].find_where(sample => sample != 0.0) == 8403 - 576
  expect samples.size == 15_421 + 576
}

test "a friend whom nothing reaches hears nothing" {
  tab = open_tab("/")
  tab.click("Whisper")
  clap_and_hear(tab)
  expect Speaker.play.calls[0].args.sound.samples.is_empty()
}

test "moving, turning or leaving in the slow motion calls the clap off" {
  tab = open_tab("/")
  tab.set_frame_rate(5)
  tab.press("space")
  wait(1s)
  expect tab.is_visible("Skip to sound")
  match each(0..3) {
    0 => tab.press_in(map, "left")
    1 => tab.type("Aim", "80")
    else => tab.click("Flutter")
  }

  wait(10s)
  tab.press_in(map, "enter")
  expect Speaker.play.calls.is_empty()
  expect tab.is_disabled("Hear it again") and tab.count(css("canvas")) == 0
}

test "each clap paints its front where the sound has got to, and its wake only behind that" {
  tab = open_tab("/")
  tab.click("Clap")
  tab.click("Skip to sound")
  wait(100ms)
  tab.click("Clap")
  wait(900ms)

  // That's 60 ms of the clap, less a frame or two, so it has gone about 20 m from x = 11.
  scale = tab.bounding_box(map).width / 64.0
  for x in [20.0, 29.0, 31.0, 33.0] {
    expect (tab.color_at(css("#front"), x * scale, 20.0 * scale).a > 0) == (x == 31.0)
  }

  for x in [20.0, 35.0] {
    expect (tab.color_at(css("#wake"), x * scale, 20.0 * scale).a > 0) == (x == 20.0)
  }
}
