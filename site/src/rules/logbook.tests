test "a result is kept only if it's better, and only for its own evening" {
  rising = [
    Result { stars: 1, is_by_ear: true, in_tune_percent: 99 },
    Result { stars: 2, is_by_ear: false, in_tune_percent: 90 },
    Result { stars: 2, is_by_ear: true, in_tune_percent: 60 },
    Result { stars: 2, is_by_ear: true, in_tune_percent: 61 },
  ]

  var logbook = Logbook {}
  for latest in rising {
    logbook.enter(:wednesday, latest)
    logbook.enter(:wednesday, rising[0])
    expect logbook.best_for(:wednesday) == latest and logbook.best_for(:monday) is none
  }
}
