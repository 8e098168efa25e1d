import test_tabs { wait }
import ./browsing { open_page }

with test_tabs

test "the sound is off until it's asked for, and then plays without an error" {
  set_time_limit(2m)
  tab = open_page()
  expect tab.attribute("Sound", "aria-pressed") == "false"
  tab.click("Sound")
  wait(3s)
  expect tab.attribute("Sound", "aria-pressed") == "true"
  expect tab.browser_messages().is_empty()
}
