import test_tabs { role }
import ./playing { begin_monday, open_the_page, pass_minutes }

test "the browser takes the synthesizer without complaint" with test_tabs {
  tab = begin_monday()
  pass_minutes(1)
  tab.click("Mute")
  pass_minutes(1)
  expect tab.count(role(:alert)) == 0 and tab.browser_messages().is_empty()
}

// This has the real loudspeaker, since a page that's being reloaded can't reach a test's fake one.
test "random clicks and reloads break nothing" with test_tabs {
  set_time_limit(120s)
  tab = open_the_page()
  tab.run_random_steps(60)
  expect tab.count(role(:alert)) == 0
}
