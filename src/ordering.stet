// Orders the checks that can be mended just by storing their new values.
//
// If a check's stored value is all spare and no other check depends on it, the check can be mended
// last, whatever else has changed. Setting it aside may free the checks whose values it covers, and
// so on. What's left has to be solved, and setting the rest aside loses none of its solutions.
import ./checks { Check, Span }

// Both lists hold positions in the list of checks.
pub data Plan {
  to_solve: List<Size>,
  to_store: List<Size>,  // Each comes after all the ones whose stored values it covers.
}

pub fn plan(checks: [Check], permitted: [u8]) -> Plan {
  // A check is held back once by each check that depends on its stored value.
  var holds_back = List.filled(checks.size, List<Size>()), hold_counts = List.filled(checks.size, 0)
  var ready = List<Size>()
  for index, check in checks {
    stored = check.stored_span() else continue
    if permitted[stored.start..stored.end].any(mask => mask != 0xff) { continue }
    for other_index, other in checks {
      if covers(other, stored) or (other_index != index and is_stored_in(other, stored)) {
        holds_back[other_index].push(index)
        hold_counts[index] += 1
      }
    }

    if hold_counts[index] == 0 { ready.push(index) }
  }

  var to_store = List<Size>(), is_set_aside = List.filled(checks.size, false)
  while ready.pop() is some(index) {
    to_store.push(index)
    is_set_aside[index] = true
    for held in holds_back[index] {
      hold_counts[held] -= 1
      if hold_counts[held] == 0 { ready.push(held) }
    }
  }

  to_store.reverse()
  var to_solve = List<Size>()
  for index in 0..checks.size {
    if not is_set_aside[index] { to_solve.push(index) }
  }

  Plan { to_solve, to_store }
}

// Does the plan's second part, once the checks in `to_solve` pass.
pub fn Plan.store_values(self, checks: [Check], edit rom: [u8]) {
  for index in @to_store {
    check = checks[index]
    stored = check.stored_span() else panic("only a check with a stored value is set aside")
    value = check.computed_value(rom)
    for offset in 0..check.size {
      rom[stored.start + offset] = u8.wrap(value >> check.order.shift(offset, check.size))
    }
  }
}

fn covers(check: Check, bytes: Span) -> Bool { check.spans.any(span => span.overlaps(bytes)) }

fn is_stored_in(check: Check, bytes: Span) -> Bool {
  check.stored_span() is some(stored) and stored.overlaps(bytes)
}
