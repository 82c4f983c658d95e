// test/sound.mjs checks which notes are played.
import test_tabs { css, open_tab }
import ./player { escape }

with test_tabs

test "sound is off at first, is remembered, and doesn't get in the way of a climb" {
  tab = open_tab("/?roof=5__")
  expect tab.attribute("Sound", "aria-pressed") == "false"
  tab.click("Sound")
  tab.reload()
  expect tab.attribute("Sound", "aria-pressed") == "true"
  escape(tab, [(300, 0), (480, 480)])
  expect tab.texts(css(".ending h3")) == ["Over the wall! ★★★"]
}
