// Helpers for both the tests here and those in tests/. They're here so that src/ needs nothing
// from outside it.

import random

pub const heading = "town,zone,date,imsak,subuh,terbit,dhuha,dzuhur,ashar,maghrib,isya\n"

pub fn pick<T: Copy>(edit rng: random.Rng, choices: [T]) -> T { choices[rng.below(choices.size)] }
