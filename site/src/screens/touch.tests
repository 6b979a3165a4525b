// mint.tests tries real touches in a browser. These try the orders of events that it can't stage.

// Every notch that these signals set, on a slider that starts at 4.
fn notches_set(signals: [Signal]) -> List<Wear> {
  var touch = Touch.absent, notches = List<Wear>()
  for signal in signals {
    (next, notch) = touch.after(signal, notches.last() else 4)
    touch = next
    if notch is some(it) { notches.push(it) }
  }

  notches
}

const landing = Signal.finger_down(100.0, 10.0)

test "a tap sets its notch when the finger lifts" {
  expect notches_set([landing, :input(9)]).is_empty()
  expect notches_set([landing, :input(9), :pointer_up, :touch_end]) == [9]
}

test "a finger starts a drag by going more than 15 pixels, and more across than down" {
  expect notches_set([landing, :input(9), :pointer_move(115.0, 10.0)]).is_empty()
  expect notches_set([landing, :input(9), :pointer_move(130.0, 40.0)]).is_empty()
  expect notches_set([landing, :input(9), :pointer_move(84.0, 10.0), :input(8)]) == [9, 8]
}

test "a canceled drag is undone, and its later notches are ignored" {
  drag = [landing, :input(9), :pointer_move(150.0, 10.0), :input(12)]
  expect notches_set(drag + [:pointer_cancel, :input(13), :touch_end]) == [9, 12, 4]
}

test "a touch that stops a coasting page sets nothing" {
  expect notches_set([landing, :lands_in_a_scroll, :input(9), :pointer_up, :touch_end]).is_empty()
}

test "after a canceled touch, its end, the mouse or a key frees the slider" {
  release = each(Signal.touch_end, :mouse_down, :key_down)
  expect notches_set([landing, :input(9), :pointer_cancel, :input(10), release, :input(5)]) == [5]
}
