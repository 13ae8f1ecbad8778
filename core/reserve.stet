// Keeps bytes for the readings of one rate that may be split, without saying which bytes. So they
// never stand in the way of a slower reading that has to be whole, if they could lie elsewhere.

// The readings come once in `rows` rows. They can have the bytes that a row has free on every turn.
pub type Reserve {
  pub readonly rows: Int,
  pub readonly kept: Int = 0,
  spare: Int,  // How many more bytes they could have.

  // What's left of each row that a slower need has gone into, on its fullest turn.
  left: Map<Int, Int> = Map(),
} where rows >= 1

pub fn Reserve.new(rows: Int, free: Int) -> Reserve { Reserve { rows, spare: free } }

// Returns false if there aren't so many bytes to spare.
pub fn Reserve.keep(edit self, width: Int) -> Bool {
  if width > @spare { return false }
  @spare -= width
  @kept += width
  true
}

// Whether a slower need may take `width` of the `free` bytes that this row of the stream has.
pub fn Reserve.can_yield(self, row: Int, free: Int, width: Int) -> Bool {
  @cost_of(row, free, width) <= @spare
}

pub fn Reserve.yield_to(edit self, row: Int, free: Int, width: Int) {
  cost = @cost_of(row, free, width)
  @spare -= cost
  @left.get_or_insert(row % @rows, free) -= cost
}

fn Reserve.cost_of(self, row: Int, free: Int, width: Int) -> Int {
  max((@left.get(row % @rows) else free) - (free - width), 0)
}
