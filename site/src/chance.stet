// Where the game's luck comes from. The rules take a seed or an Rng, so a test can repeat any deal.
import random { Rng }

pub fn fresh_seed() -> u64 { Random.bytes(8).load_le64(0) }

pub fn pick<T: Copy>(choices: [T], edit rng: Rng) -> T {
  rng.choice(choices) else panic("there's always something to choose")
}
