import random
import ./helpers { ample_budget }

const max_cells = 6

fn sum_of(weights: [u32], target: u32) -> SumEquation {
  addends = List.filled_by(weights.size, cell => Addend { cell, weight: weights[cell] })
  SumEquation { addends: combined(addends), target }
}

fn implied_by(equations: [SumEquation]) -> List<SumEquation> {
  var budget = ample_budget()
  with_implied(equations, max_cells, edit budget)[equations.size..].map(it => it)
}

fn total_of(addends: [Addend], changes: [u32]) -> u32 {
  var total = u32(0)
  for addend in addends { total = total +% addend.weight *% changes[addend.cell] }
  total
}

fn random_weight(edit rng: random.Rng) -> u32 {
  u32.wrap(rng.between(-3, 3)) <<% [0, 8, 16, 24, 31][rng.below(5)]
}

test "two sums that end on the same cell leave their difference to the others" {
  whole = sum_of([1, 1, 1], target: 12)
  tail = sum_of([0, 0, 1], target: 5)
  expect implied_by([whole, tail]) == [sum_of([1, 1, 0], target: 7)]
}

test "sums that contradict each other imply an equation with no cells" {
  left = sum_of([1, 0], target: 2)
  right = sum_of([0, 1], target: 4)
  expect implied_by([left, right, sum_of([1, 1], target: 10)]).has(sum_of([0, 0], target: 4))
}

test "a solution of the sums meets all that they imply, and their parities" (seed: u32) {
  var rng = random.new(seed)
  changes = List.filled_by(1 + rng.below(max_cells), _ => u32(rng.below(256)))
  cells = changes.map(_ => Cell { address: 0, value: 0, mask: 0xff })
  given = List.filled_by(1 + rng.below(5), _ => {
    addends = sum_of(changes.map(_ => random_weight(edit rng)), target: 0).addends
    SumEquation { addends, target: total_of(addends, changes) }
  })

  for equation in given + implied_by(given) {
    expect total_of(equation.addends, changes) == equation.target
    if parity(equation, cells) is some(condition) {
      expect condition.toggles.sum(toggle => changes[toggle.cell] & 1) % 2 == condition.target
    }
  }
}

test "a reach allows every total that its cells can make" (seed: u32) {
  var rng = random.new(seed), reach = Reach {}, total = u32(0)
  for _ in 0..8 {
    cell = Cell { address: 0, value: u8(rng.below(256)), mask: u8(1 + rng.below(255)) }
    weight = random_weight(edit rng)
    byte = [u8(0), 0xff, u8(rng.below(256))][rng.below(3)]
    reach.add(cell, weight)
    total = total +% weight *% (cell.units(byte) -% cell.units(cell.value))
    expect reach.allows(total)
  }
}

test "a reach refuses a total that's too far, or has the wrong low bits" {
  var reach = Reach {}
  reach.add(Cell { address: 0, value: 10, mask: 0xff }, weight: 4)
  expect reach.allows(u32.wrap(-40)) and reach.allows(980)
  expect not reach.allows(u32.wrap(-44)) and not reach.allows(984) and not reach.allows(2)
}

test "an odd number times its inverse is 1" (number: u32) {
  expect (number | 1) *% odd_inverse(number | 1) == 1
}
