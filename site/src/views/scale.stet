// Where steps fall across the board. All the measures are percentages of its width.
import ../rules/groove { groove_steps }

pub data Scale { old_step: F64, new_step: F64 }

// Both bars are drawn to one scale, so that their lengths can be compared. A new bar that wouldn't
// fit is shrunk by itself, so the old one never moves under the pointer.
pub fn fit(new_steps: Int, is_narrow: Bool) -> Scale {
  columns = if is_narrow { groove_steps } else { 20 }
  Scale { old_step: 100.0 / F64(columns), new_step: 100.0 / F64(max(columns, new_steps)) }
}

pub fn Scale.old_span(self, steps: Int) -> F64 { (F64(steps) * @old_step).round_to(3) }

pub fn Scale.new_span(self, steps: Int) -> F64 { (F64(steps) * @new_step).round_to(3) }

expect fit(10, false).new_span(10) == 50.0
expect fit(36, false).new_span(36) == 100.0
expect fit(36, true).old_span(16) == 100.0
