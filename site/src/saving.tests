import test_tabs { TabStorageArea, css }
import ./playing { Silence, begin_evening, begin_monday, load_the_page, open_the_page, text_at }
import ./speaker { Loudspeaker }

with test_tabs, Loudspeaker = Silence {}

test "two tabs that finish at the same moment both keep their results" {
  set_time_limit(120s)
  other = begin_evening(:wednesday, is_by_ear: true)
  tab = begin_monday()
  playing.keep_monday_for_two_stars(tab)
  expect text_at(other, "time") == "8:00"
  expect text_at(open_the_page(), ".best") == "★★☆ 88% in tune | ☆☆☆ 33% in tune, by ear"
}

test "a logbook that can't be read doesn't stop the game, or the next result from being kept" {
  set_time_limit(120s)
  too_many_stars = `{"best":{"monday":{"stars":4,"is_by_ear":true,"in_tune_percent":90}}}`
  tab = open_the_page()
  tab.store(each(TabStorageArea.local, :unsent), "logbook", each("scribbles", too_many_stars))
  tab.reload()
  tab.set_frame_rate(4)
  expect tab.count(css(".evening")) == 3 and tab.count(css(".best")) == 0
  tab.click("Play with the meters")
  playing.keep_monday_for_two_stars(tab)
  expect text_at(open_the_page(), ".best") == "★★☆ 88% in tune"
  expect tab.stored(:unsent, "logbook")
    == `{"best":{"monday":{"stars":2,"is_by_ear":false,"in_tune_percent":88}}}`
}

test "the stars that an earlier version of the page saved are kept beside new ones" {
  set_time_limit(120s)
  old_text = `{"best":{"saturday":{"stars":3,"is_by_ear":true,"in_tune_percent":90}}}`
  tab = test_tabs.open_blank_tab()
  tab.store(:local, "logbook", old_text)
  load_the_page(tab)
  expect text_at(tab, ".best") == "★★★ 90% in tune, by ear"
  tab.click("Play with the meters")
  playing.keep_monday_for_two_stars(tab)
  expect text_at(open_the_page(), ".best") == "★★☆ 88% in tune | ★★★ 90% in tune, by ear"

  // After a rollback, that version still finds its own.
  expect tab.stored(:local, "logbook") == old_text
}
