// Whether a finger on a slider means to set it or to scroll the page.
//
// A browser moves a slider as soon as a finger lands on it, before it knows whether that's a
// scroll. So the notch is held back until the finger lifts or goes sideways.
import ../rules/face { Wear }

pub type Touch =
  // No finger is down, so the mouse and the keyboard set the slider directly.
  | absent
  // A finger landed here, and `held` is the notch that the browser has offered.
  | undecided(x: F64, y: F64, held: Wear?)
  // It has gone sideways, and the slider follows it from this notch.
  | sliding(from: Wear)
  // The browser has taken it, and the slider ignores it.
  | scrolling

// What the browser tells a slider. A pen counts as a finger.
pub type Signal =
  | input(Wear)
  | finger_down(x: F64, y: F64)
  | lands_in_a_scroll
  | pointer_move(x: F64, y: F64)
  | pointer_up
  | pointer_cancel
  | touch_end
  | mouse_down
  | key_down

// A browser has chosen whether to scroll by the time that a finger has gone this many pixels.
const slop = 15.0

fn is_sideways(across: F64, down: F64) -> Bool { across.abs() > max(down.abs(), slop) }

// The next state, and the notch to set if there is one. `wear` is the slider's notch now.
pub fn Touch.after(self, signal: Signal, wear: Wear) -> (Touch, Wear?) {
  match (self, signal) {
    (_, :finger_down(x, y)) => (:undecided(x, y, none), none)
    (_, :lands_in_a_scroll) => (:scrolling, none)
    (:absent | :sliding(_), :input(notch)) => (self, notch)
    (:undecided(x, y, _), :input(notch)) => (:undecided(x, y, notch), none)
    (:undecided(x, y, held), :pointer_move(to_x, to_y)) if is_sideways(to_x - x, to_y - y) =>
      (:sliding(wear), held)

    // Lifting ends the touch. If it was still undecided, it was a tap.
    (:undecided(_, _, held), :pointer_up) => (:absent, held)
    (_, :pointer_up) => (:absent, none)

    // A canceled pointer leaves the slider as the finger found it. The finger may still be down,
    // and the browser may offer more notches, so it counts as scrolling from here on.
    (:sliding(from), :pointer_cancel) => (:scrolling, from)
    (:undecided(_, _, _), :pointer_cancel) => (:scrolling, none)

    // No `pointer_up` follows a cancel, so the end of the touch is what frees the slider. A pen may
    // not send that, so the mouse and the keyboard free it too, or they'd be locked out.
    (_, :touch_end | :mouse_down | :key_down) => (:absent, none)
    (_, :input(_) | :pointer_move(_, _) | :pointer_cancel) => (self, none)
  }
}
