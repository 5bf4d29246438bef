import test_tabs { role }
import ./playing { begin_monday, pass_minutes }

test "the browser takes the synthesizer without complaint" with test_tabs {
  tab = begin_monday()
  pass_minutes(1)
  tab.click("Mute")
  pass_minutes(1)
  expect tab.count(role(:alert)) == 0 and tab.browser_messages().is_empty()
}
