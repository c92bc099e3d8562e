// Ranges of integers that many modules use. The ranges of lengths and prices are in job.stet.

pub type Whole = Int where it >= 0
pub type Positive = Int where it >= 1
