// Draws random values for the tests.
import random { Rng }
import vectors { vec3 }
import ./triangle { Vector }

pub fn pick<T: Copy>(edit rng: Rng, choices: [T]) -> T { choices[rng.below(choices.size)] }

// Each coordinate is from the standard normal distribution.
pub fn vector(edit rng: Rng) -> Vector { vec3(rng.normal(), rng.normal(), rng.normal()) }

// Its length is 1.
pub fn direction(edit rng: Rng) -> Vector { vector(edit rng).normalize_or_zero() }

// It's rounded to F32s, so it goes through a mesh's file unchanged.
pub fn point(edit rng: Rng) -> Vector { vector(edit rng).to_f32().to_f64() }
