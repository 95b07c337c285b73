// A press of the button, and whether it has lasted long enough to build. Times are in milliseconds.

const shortest_hold = 250.0

// What's holding the button. Not everyone can keep one down, so a click that comes from Enter or
// from assistive software holds it until the next.
pub type Hand = space_bar | pointer(Int) | click

// `took_over` is true if a click was holding the button until this hand pressed it.
pub data Hold { hand: Hand, since: F64, took_over: Bool = false }

// Whether the press would be only a tap if it ended at this time.
pub fn Hold.is_tap_at(self, time: F64) -> Bool { @hand != :click and time - @since < shortest_hold }

// Whether letting go at this time finishes a bridge of this many ants.
pub fn Hold.finishes(self, ants: Size, time: F64) -> Bool {
  // Letting go never throws a gap away, and the only tap that finishes one is a click after Enter.
  claim if result { ants > 0 }
  claim if result and @hand != :click and time - @since < 250.0 {
    @took_over and @hand is :pointer(_)
  }

  // Nor is a real hold ever ignored.
  claim if ants > 0 and (@hand == :click or time - @since >= 250.0) { result }

  ants > 0 and (not @is_tap_at(time) or (@took_over and @hand is :pointer(_)))
}

expect Hold { hand: :space_bar, since: 1_000.0 }.is_tap_at(1_249.9)
expect not Hold { hand: :space_bar, since: 1_000.0 }.is_tap_at(1_250.0)
