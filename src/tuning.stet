// Choices that change only the speed. Tests vary them, to reach every stage with a few candidates.

pub type GridUse = if_quicker | if_possible | not_at_all

pub data Tuning {
  // How many candidates a thread counts into a private histogram.
  shard_size: Size where it >= 1 = 1 << 19,
  // A crowd of up to this many is quicker to arrange directly than with a histogram.
  few: Size = 12,
  grids: GridUse = :if_quicker,
}
