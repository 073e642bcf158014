// Orders the checks that can be mended just by storing their new values.
//
// If a check's stored value is all spare and no other check depends on it, the check can be mended
// last, whatever else has changed. Setting it aside may free the checks whose values it covers, and
// so on. What's left has to be solved, and setting the rest aside loses none of its solutions.
import ./checks { Check, Span, max_word_size }
import ./ranges { spans_of }

// Both lists hold positions in the list of checks.
pub data Plan {
  to_solve: List<Size>,
  to_store: List<Size>,  // Each comes after all the ones whose stored values it covers.
}

pub fn plan(checks: [Check], permitted: [u8]) -> Plan {
  // A check is held back once by each span that depends on its stored value.
  slots = spare_slots(checks, permitted)
  var holds_back = List<List<Size>>(), hold_counts = List.filled(checks.size, 0)
  for index, check in checks {
    var held = spans_of(check.ranges).flat_map(span => stored_in(span, slots))
    for own in check.stored_spans() {
      held.append(stored_in(own, slots).filter(other => other != index))
    }

    for other in held { hold_counts[other] += 1 }
    holds_back.push(held)
  }

  var ready = slots.map(slot => slot.check).filter(index => hold_counts[index] == 0)
  var to_store = List<Size>(), is_set_aside = List.filled(checks.size, false)
  while ready.pop() is some(index) {
    if is_set_aside[index] { continue }  // A value that crosses chips has several slots.
    to_store.push(index)
    is_set_aside[index] = true
    for held in holds_back[index] {
      hold_counts[held] -= 1
      if hold_counts[held] == 0 { ready.push(held) }
    }
  }

  to_store.reverse()
  var to_solve = List<Size>()
  for index in 0..checks.size {
    if not is_set_aside[index] { to_solve.push(index) }
  }

  Plan { to_solve, to_store }
}

// Does the plan's second part, once the checks in `to_solve` pass.
pub fn Plan.store_values(self, checks: [Check], edit rom: [u8]) {
  for index in @to_store {
    check = checks[index]
    :stored(stored) = check.expected else panic("only a check with a stored value is set aside")
    value = check.computed_value(rom)
    bytes = List.filled_by(check.size, at => u8.wrap(value >> check.order.shift(at, check.size)))
    stored.write(edit rom, bytes)
  }
}

// Where the check at this position stores its value, or one chip's part of it.
data Slot { check: Size, span: Span }

// Returns the slots of the values that are all spare, in the order of their addresses.
fn spare_slots(checks: [Check], permitted: [u8]) -> List<Slot> {
  var slots = List<Slot>()
  for index, check in checks {
    spans = check.stored_spans()
    if spans.all(span => permitted[span.start..span.end].all(mask => mask == 0xff)) {
      for span in spans { slots.push(Slot { check: index, span }) }
    }
  }

  slots.sort_by_int(slot => slot.span.start)
  slots
}

// Returns the checks whose slots overlap the span.
fn stored_in(span: Span, slots: [Slot]) -> List<Size> {
  first = slots.partition_point(slot => slot.span.start + max_word_size <= span.start)
  end = slots.partition_point(slot => slot.span.start < span.end)
  slots[first..end].filter(slot => slot.span.overlaps(span)).map(slot => slot.check)
}
