// What the ground does to the wheels, and what each kind of move costs. A price never depends on
// slip, so it can be stated before the move without giving the ground away.
import ./slip { Slip, footing }
import ./terrain { Slope }

// How far the wheels have sunk. At 0 they're free.
pub type Depth = Size

pub const test_price = 2

pub fn back_out_price(depth: Depth) -> Int { 2 + 2 * depth }

pub fn drive_price(depth: Depth, onto: Slope) -> Int { 2 + 2 * depth + Int(onto) }

// Free wheels roll onto anything, which is how a trap catches them. Sunken ones need ground that's
// firmer the deeper they are.
pub fn spins(depth: Depth, onto: Slip) -> Bool { depth > 0 and onto >= spin_limit(depth) }

// The least slip that makes sunken wheels spin.
pub fn spin_limit(depth: Depth) -> Int { 80 - 20 * depth }

pub fn depth_after_drive(depth: Depth, onto: Slip) -> Depth {
  if spins(depth, onto) { return depth + 1 }
  match footing(onto) {
    :firm => 0
    :soft => depth + 1
    :trap => depth + 3
  }
}

// A test isn't free of risk, since a trap pulls the one wheel in.
pub fn depth_after_test(depth: Depth, tested: Slip) -> Depth {
  if footing(tested) is :trap { depth + 1 } else { depth }
}

test "the deeper the wheels are, the firmer the ground that they need" {
  expect not spins(0, 99)
  expect not spins(1, 59) and spins(1, 60)
  expect not spins(2, 39) and spins(2, 40)
  expect not spins(3, 19) and spins(3, 20)
  expect spins(4, 0)
}

test "firm ground frees the wheels, soft ground sinks them and a trap buries them" {
  expect depth_after_drive(2, 29) == 0
  expect depth_after_drive(1, 30) == 2
  expect depth_after_drive(0, 60) == 3
  expect depth_after_drive(3, 25) == 4
}

expect depth_after_test(0, 59) == 0 and depth_after_test(0, 60) == 1
expect drive_price(0, :flat) == 2 and drive_price(3, :steep) == 10 and back_out_price(3) == 8
