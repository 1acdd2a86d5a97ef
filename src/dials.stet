// The sizes at which the searches change how they work. Tests turn them down, so that a small yard
// takes the paths that a large one does.

pub data Dials {
  // A frontier is expanded in batches of 2^batch_bits. This is part of its order, so a change here
  // changes the cards that a seed deals. No other dial changes any output.
  batch_bits: Int where 0 <= it <= 17 = 17,
  tag_bits: Int where 1 <= it <= 16 = 16,
  bin_work: Size = 15_000,  // bins are split once more than this could arrive in each
  block_work: Size = 4096,  // the least that's worth a thread
  scout_density: Size = 300,  // the most that a scout's frontier may have, for every 100 shapes
  few_shapes: Size = 6000,  // so few that charting them all takes only milliseconds
  words_per_slot: Int where it >= 2 = 4,  // in a filter
  quick_scan: Size = 256,  // the most words that are worth looking through, to confirm a suspect
}
