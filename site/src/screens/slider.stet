// The slider for one feature of the portrait. Its handlers only report to touch.stet.
import browser
import ../rules/face { Feature, Wear, most_wear }
import ./touch { Signal, Touch }

pub view Slider(feature: Feature, wear: Wear, truth: Wear, is_in_fashion: Bool, on.slide: Wear) {
  var touch = Touch.absent
  live change = if wear < truth {
    "{truth - wear} younger"
  } else if wear > truth {
    "{wear - truth} older"
  } else {
    "true"
  }

  fn hear(signal: Signal) {
    (next, notch) = @touch.after(signal, wear)
    @touch = next
    if notch is some(it) { on.slide(it) }
  }

  <div class="slider">
    <span class="name">
      {feature.label}
      if is_in_fashion { <small class="fashion">"in fashion"</small> }
    </span>
    <span class="change">{@change}</span>
    <span class="track" style.--truth={F64(truth) / F64(most_wear)}>
      <input
        type="range"
        min="0"
        max={most_wear}
        aria-label={feature.label}
        aria-valuetext={@change}
        value={wear}
        on.input={hear(:input(value))}
        on.pointerdown={
          is_finger = event.touch or event.pen
          hear(if is_finger { :finger_down(event.client_x, event.client_y) } else { :mouse_down })
        }
        on.pointermove={hear(:pointer_move(event.client_x, event.client_y))}
        on.pointerup={hear(:pointer_up)}
        on.pointercancel={hear(:pointer_cancel)}
        // A touch can't be canceled if it lands while the page is already scrolling or coasting.
        on.touchstart={
          if browser.event_of(event.handle)?.cancelable == false { hear(:lands_in_a_scroll) }
        }
        on.touchend={hear(:touch_end)}
        on.touchcancel={hear(:touch_end)}
        on.keydown={hear(:key_down)}
      />
    </span>
  </div>
}
