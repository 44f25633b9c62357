// Integer vectors that are kept as one bitmap per binary digit, so that comparisons, masked sums,
// addition and top selections work on many positions at once.

pub module

import ./mask

pub type Mask = mask.Mask
