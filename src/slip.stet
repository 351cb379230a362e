// How much the wheels slip, and what that says about the ground.

// The percentage of the wheels' turning that was wasted.
pub type Slip = Int where 0 <= it <= 99

pub type Footing = firm | soft | trap

pub const soft_from = 30
pub const trap_from = 60

pub fn footing(slip: Slip) -> Footing {
  claim (result is :firm) == (slip < 30) and (result is :trap) == (slip >= 60)

  if slip < soft_from { :firm } else if slip < trap_from { :soft } else { :trap }
}

expect footing(29) == :firm and footing(30) == :soft
expect footing(59) == :soft and footing(60) == :trap
