// Lemmas about plain numbers, which know nothing of sensors or frames. Nothing here runs.

pub proof fn quotient_is(whole: Int, size: Int, rest: Int) {
  require whole >= 0, 0 <= rest < size
  claim (whole * size + rest) / size == whole and (whole * size + rest) % size == rest
}

// An item's index in a table can be divided by the size of a row, or of a group of rows.
pub proof fn quotients_nest(row: Int, item: Int, rows: Int, cells: Int, width: Int) {
  require row >= 0, rows >= 1, cells >= 1, width >= 1, 0 <= item < cells * width

  spec at = row * (cells * width) + item
  spec in_group = row % rows * (cells * width) + item
  claim at / (rows * cells * width) == row / rows and at % (rows * cells * width) == in_group
  claim in_group / width == row % rows * cells + item / width and in_group % width == item % width
}

pub proof fn a_cut_spoils_one_piece(size: Int, cut: Int, width: Int, turns: Int) {
  require 1 <= cut <= size, width >= 1
  claim turns * (size / width)
    == turns * ((size - cut) / width)
      + cut / width * turns
      + if size % width < cut % width { turns } else { 0 }

  prove size / width == (size - cut) / width + cut / width + Int(size % width < cut % width)
}

pub proof fn ratios_are_equal(p: Int, q: Int, a: Int, b: Int, c: Int, d: Int) {
  require q > 0, p * a == q * b, p * c == q * d
  claim a * d == c * b
}

pub proof fn equal_ratios_compare_alike(n: Int, a: Int, b: Int, c: Int, d: Int) {
  require b > 0, d > 0, a * d == b * c, n * a < (1 << 60) * b
  claim n * c < (1 << 60) * d

  prove n * c * b == n * a * d and n * a * d < (1 << 60) * b * d
}

pub proof fn smaller_power_divides(small: Int, large: Int) {
  require 0 < small <= large <= Int.max_value(), small.is_power_of_two(), large.is_power_of_two()
  claim large % small == 0
  claim small == large or (2 * small <= large and (2 * small).is_power_of_two())
}

pub proof fn powers_divide(larger: Int, smaller: Int) {
  require 1 <= smaller <= larger <= 1 << 20, larger.is_power_of_two(), smaller is 1 | 2 | 4 | 8 | 16

  spec ratio = larger / smaller
  claim ratio * smaller == larger
    and ratio.trailing_zeros() <= 20
    and 1 << ratio.trailing_zeros() == ratio
}

pub proof fn halves_add_up(power: Int, larger: Int, whole: Int) {
  require 1 <= power < larger <= whole <= Int.max_value()
  require power.is_power_of_two(), larger.is_power_of_two(), whole.is_power_of_two()
  claim 2 * power <= larger and (2 * power).is_power_of_two()
  claim whole / power == 2 * (whole / (2 * power))
}
