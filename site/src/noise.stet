// Numbers that look random, but are the same every time, so that a moment of the flight always
// looks the same, on any screen and however it was reached.

// A number from 0 to 1. Different salts give unrelated numbers for the same seed.
pub fn unit(seed: Int, salt: Int) -> F64 {
  ((F64(seed) * 12.9898 + F64(salt) * 78.233).sin() * 43758.5453).floor_mod(1.0)
}

// A number from -1 to 1.
pub fn signed(seed: Int, salt: Int) -> F64 { unit(seed, salt) * 2.0 - 1.0 }
