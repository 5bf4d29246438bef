fn Session.run_until(edit self, second: Int) {
  while @current().grid.second() < second { @run_for_a_second() }
}

fn idle_monday() -> Session {
  var session = Session(:monday, is_by_ear: true)
  session.run_until(3600)
  session
}

test "only the real evening has a result, and only once it has ended" {
  var session = Session(:monday, is_by_ear: true)
  session.run_until(3599)
  expect session.result() is none
  session.run_until(3600)
  real = Result { stars: 0, is_by_ear: true, in_tune_percent: 25 }
  expect session.result() == real and session.is_all_by_ear()

  session.take_over(0)
  session.make_move(:set_gate(61))
  session.note_the_towel_was_up()
  session.run_until(3600)
  expect Verdict.of(session.current().grid).stars() == 1
  expect session.result() is none and not session.is_all_by_ear()

  session.back_to_the_real_evening()
  expect session.result() == real and session.is_all_by_ear()
}

test "a practice keeps the moves from before its moment, and drops the rest" {
  (second, error_ms) = each((2700, 2940), (2281, 2940), (2280, -67_560), (1800, -67_560))
  var session = idle_monday()
  session.take_over(2280)
  session.make_move(:set_gate(72))
  session.run_until(3600)
  session.take_over(second)
  session.run_until(3600)
  expect session.current().grid.clock_error_ms() == error_ms
}

test "giving up a practice that was taken over from another returns to that one" {
  var session = idle_monday()
  session.take_over(2280)
  session.make_move(:set_gate(72))
  session.run_until(3600)
  session.take_over(600)
  session.make_move(:switch_diesel)
  session.run_until(3599)
  session.give_up_the_practice()
  expect session.is_practice() and session.current().grid.clock_error_ms() == 2940
}
