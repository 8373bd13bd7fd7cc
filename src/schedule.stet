// A schedule's steps, as staff write them.

// The spec gives no sizes. These are generous, and keep every message small.
const max_steps = 200
const max_label_size = 200
const max_picture_size = 1_000

pub type Label = Text where 1 <= it.size <= max_label_size

// A name or an address that devices know how to show.
pub type Picture = Text where 1 <= it.size <= max_picture_size

pub data Step { name: Label, picture: Picture }

pub type Steps = List<Step> where 1 <= it.size <= max_steps
