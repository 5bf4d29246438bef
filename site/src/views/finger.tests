// A page test has no pen, so these make their own events.

fn Pointer.at(self, x: F64, y: F64, id: Int = 1) -> PointerEvent {
  PointerEvent { client_x: x, client_y: y, id, touch: self == :finger, pen: self == :pen }
}

fn landed(control: Control, pointer: Pointer) -> Drag {
  var drag = Drag(control)
  expect drag.land(pointer.at(0.0, 0.0))
  drag
}

test "the strip follows a mouse or a pen at once, and the gate waits for a pen as for a finger" {
  (control, pointer, at_once, later) = each(
    (Control.gate, Pointer.mouse, false, false),
    (Control.gate, Pointer.pen, false, true),
    (Control.gate, Pointer.finger, false, true),
    (Control.strip, Pointer.mouse, true, true),
    (Control.strip, Pointer.pen, true, true),
    (Control.strip, Pointer.finger, false, true),
  )

  var drag = landed(control, pointer)
  for (x, y) in [(0.0, 0.0), (15.0, 0.0), (30.0, 30.0)] {
    expect drag.follow(pointer.at(x, y)) == at_once
  }

  // Once it has taken hold, it keeps hold wherever it goes, until it lifts.
  for (x, y) in [(-16.0, 0.0), (0.0, 90.0)] { expect drag.follow(pointer.at(x, y)) == later }
  expect drag.lift(pointer.at(0.0, 90.0)) == later
  expect not drag.follow(pointer.at(50.0, 0.0))
}

test "a finger that lifts early works the gate after a short drag, and the strip after a tap too" {
  (x, y, works_the_gate, works_the_strip) = each(
    (0.0, 0.0, false, true),
    (8.0, 0.0, false, true),
    (-9.0, 0.0, true, true),
    (9.0, 15.0, false, true),
    (9.0, -16.0, false, false),
    (17.0, 16.0, true, true),
  )

  var gate = landed(:gate, :finger), strip = landed(:strip, :finger)
  expect gate.lift(Pointer.finger.at(x, y)) == works_the_gate
  expect strip.lift(Pointer.finger.at(x, y)) == works_the_strip
}

test "another finger moves neither control, and ends only the gate's drag as it lifts" {
  control = each(Control.all)
  var drag = landed(control, :finger)
  other = Pointer.finger.at(50.0, 0.0, id: 2)
  expect not drag.follow(other)
  expect not drag.lift(other)
  expect drag.follow(Pointer.finger.at(50.0, 0.0)) == (control == :strip)
}

test "a pen's other button drags the gate, and not the strip" {
  control = each(Control.all)
  var drag = Drag(control)
  expect drag.land(PointerEvent { ..Pointer.pen.at(0.0, 0.0), button: 2 }) == (control == :gate)
  expect drag.follow(Pointer.pen.at(50.0, 0.0)) == (control == :gate)
}
