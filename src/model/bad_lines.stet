// The count of the lines that training has left out. It's kept beside the model and not in it, so
// that such a line has no way to change what's been learned.
pub module

import bytes { Bytes }

pub data Tally {
  total: Int = 0,  // over the model's whole life
}

pub Tally is Bytes
