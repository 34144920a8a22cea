// Small helpers that the tests of several modules share.
import time { Date }
import ./rotation { Duty, Group, Pattern, Platoon, Shift }

pub fn day(text: Str) -> Date { Date.parse(text) else panic("that's a date") }

// A group at the usual spacing of 9.
pub fn at(platoon: Platoon, group: Group) -> Pattern { Pattern { platoon, group, spacing: 9 } }

// Draws some days, with W for work, K for a kelly day and T for a transition day.
pub fn draw_days(from: Shift, until: Shift, duty_on: fn(Shift) -> Duty) -> Text {
  var drawing = ""
  for shift in from..until {
    drawing.add(match duty_on(shift) {
      :working => "W"
      :kelly_day => "K"
      :transition_day => "T"
      :off => "."
    })
  }

  drawing
}
