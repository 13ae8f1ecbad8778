// Finds slots for the needs that have to be whole, such that those that may be split have room too.
//
// They fit just when they would if each of those bytes were a need of its own. But there can be
// millions of bytes, so quicker ways are tried first. `place_as_marked` tries those in order, and
// `find_slots` decides which marks and limit it's given.

import ./packing { can_be_packed }
import ./placement { Need, Outcome }
import ./pouring { Demand }
import ./slot { Position, Slot }

// Changing this changes which slots some sets get, and so the wire format.
pub const default_search_limit = 100_000

// The `rows` of a need that comes as often as any can.
const every_row = 1

// What can't be cut any further: a need that has to be whole, or one byte of one that may be split.
pub data Atom { index: Size, byte: Size, need: Need }

// Whether these are atoms of the needs, in order, with one at least for each need of every row.
pub spec fn are_atoms_of(atoms: [Atom], needs: [Need]) -> Bool {
  (every k, atom in atoms {
    is_atom_of(atom, needs) and every j in 0..k {
      atoms[j].index < atom.index or (atoms[j].index == atom.index and atoms[j].byte < atom.byte)
    }
  })
    and every i, need in needs {
      need.rows > 1 or any atom in atoms { atom.index == i }
    }
}

pub spec fn is_atom_of(atom: Atom, needs: [Need]) -> Bool {
  needs.get(atom.index) is some(whole)
    and atom.need.rows == whole.rows
    and atom.need.width == (if whole.may_split { 1 } else { whole.width })
    and atom.byte + atom.need.width <= whole.width
}

// How many bytes a need has in every stretch of this many rows.
pub spec fn share_of(need: Need, cycle: Int) -> Int {
  if cycle % need.rows == 0 { need.width * (cycle / need.rows) } else { 0 }
}

// Whether some stretch of `cycle` rows would need more bytes than it has. The stretch that starts
// with a slower need that's whole has `extra` bytes of that too.
pub spec fn overflow(needs: [Need], row_size: Int, cycle: Int, extra: Int) -> Bool {
  cycle > 0
    and row_size * cycle <= 1 << 60
    and needs.sum(need => share_of(need, cycle)) + extra > row_size * cycle
    and (extra == 0 or any need in needs {
      not need.may_split and cycle % need.rows != 0 and extra <= min(need.width, row_size)
    })
}

pub spec fn are_hopeless(needs: [Need], row_size: Int) -> Bool {
  opaque
  (any cycle: Int {
    any extra: Int { overflow(needs, row_size, cycle, extra) }
  })
    or any atoms: List<Atom> {
      are_atoms_of(atoms, needs) and not can_be_packed(atoms.map(atom => atom.need), row_size)
    }
}

// `placed` has the slots of just the needs that have to be whole, in order.
//
// Marks can make the search harder, so it makes up to three tries, until one doesn't give up:
// 1. As marked, within the default limit, or the caller's if that's lower.
// 2. With fewer marks, within the default limit, unless the caller's is lower.
// 3. As marked, within the caller's limit, if that's higher.
// The second has to come at the default limit alone, or `search_limit` could decide which slots are
// found. If no need can lose its mark, there's just one try, within the caller's limit.
pub fn find_slots(needs: [Need], row_size: Int, search_limit: Size) -> Outcome {
  claim terminates
  claim if result is :impossible { are_hopeless(needs, row_size) }

  if search_limit >= default_search_limit and needs.any(need => can_lose_its_mark(need, row_size)) {
    outcome = place_as_marked(needs, row_size, default_search_limit)
    if outcome is not :gave_up { return outcome }
    if place_with_fewer_marks(needs, row_size) is some(slots) { return :placed(slots) }
    if search_limit == default_search_limit { return :gave_up }
  }

  place_as_marked(needs, row_size, search_limit)
}

fn can_lose_its_mark(need: Need, row_size: Int) -> Bool {
  need.may_split and need.width <= row_size
}

// Searches as if each need that fits in a row had to be whole. Those that may be split then give
// their slots back, which leaves them room.
fn place_with_fewer_marks(needs: [Need], row_size: Int) -> List<Slot>? {
  claim terminates

  stricter = needs.map(need => {
    if can_lose_its_mark(need, row_size) { Need { ..need, may_split: false } } else { need }
  })

  :placed(found) = place_as_marked(stricter, row_size, default_search_limit) else return none
  var slots = List<Slot>(), whole_count = 0
  for i, need in stricter {
    if need.may_split { continue }
    if not needs[i].may_split { slots.push(found[whole_count]) }
    whole_count += 1
  }

  slots
}

// Tries four ways, quickest first. No way follows one that gave up, so a higher limit finds the
// same slots.
fn place_as_marked(needs: [Need], row_size: Int, search_limit: Size) -> Outcome {
  claim terminates
  claim if result is :impossible { are_hopeless(needs, row_size) }

  // With no marks, each need is an atom, and the search is all that there is to do.
  if not needs.any(need => need.may_split) {
    return place_atoms(needs, every_row, row_size, search_limit)
  }

  // 1. Count the bytes.
  if are_too_many(needs, row_size) { return :impossible }

  // 2. Give each need its first choice, and take none back.
  fits = placement.place_what_fits(needs, row_size)
  if not fits.has(:left_out) { return :placed(whole_slots(fits)) }

  // 3. Search, and see whether the marked needs have room in what's left. Those that are in every
  // row have no choice to make, so their bytes can join the search at little cost.
  outcome = place_atoms(needs, every_row, row_size, search_limit)
  :placed(slots) = outcome else return outcome
  if pouring.has_room(slots, demands_of(needs, row_size)) { return outcome }

  // 4. Search with the bytes of each marked need that can be in the way, which is only of slower
  // ones. Each byte is a choice, and the search couldn't take more than `search_limit` back.
  slowest_whole = needs.filter(need => not need.may_split).map(need => need.rows).max() else 1
  slowest_marked = max(slowest_whole / 2, every_row)
  in_the_way = needs.filter(need => need.may_split and every_row < need.rows <= slowest_marked)
  if in_the_way.sum(need => Int(need.width)) > search_limit { return :gave_up }
  place_atoms(needs, slowest_marked, row_size, search_limit)
}

pub fn whole_slots(fits: [placement.Fit]) -> List<Slot> {
  fits.filter_map(fit => if fit is :whole(own) { some(own) } else { none })
}

// What the needs that may be split ask for, in order.
pub fn demands_of(needs: [Need], row_size: Int) -> List<Demand> {
  needs
    .filter(need => need.may_split)
    .map(need => { Demand { width: need.width, period: need.rows * row_size } })
}

fn are_too_many(needs: [Need], row_size: Int) -> Bool {
  claim if result { are_hopeless(needs, row_size) }

  for cycle in Set.of(needs.map(need => need.rows)) {
    slower = needs.filter(need => not need.may_split and cycle % need.rows != 0)
    extra = min(slower.map(need => Int(need.width)).max() else 0, row_size)
    wanted = needs.sum(need => {
      if cycle % need.rows == 0 { i128(need.width) * i128(cycle / need.rows) } else { 0 }
    })

    room: Position = cycle * row_size
    if wanted + i128(extra) > i128(room) {
      prove wanted == needs.sum(need => share_of(need, cycle))
      prove overflow(needs, row_size, cycle, extra)
      return true
    }
  }

  false
}

// Searches for the whole needs' slots, among the single bytes of the marked needs that come at
// least once in `slowest_marked` rows. Slower marked needs are left out, so they may still lack
// room. But if there's no way without them, there's none with them.
fn place_atoms(needs: [Need], slowest_marked: Int, row_size: Int, search_limit: Size) -> Outcome {
  claim terminates
  claim if result is :impossible { are_hopeless(needs, row_size) }

  atoms = atoms_of(needs, slowest_marked)
  outcome = placement.place_whole(atoms.map(atom => atom.need), row_size, search_limit)
  :placed(found) = outcome else return outcome
  var slots = List<Slot>()
  for k, own in found {
    if not needs[atoms[k].index].may_split { slots.push(own) }
  }

  :placed(slots)
}

fn atoms_of(needs: [Need], slowest_marked: Int) -> List<Atom> {
  require slowest_marked >= 1
  claim are_atoms_of(result, needs)

  var atoms = List<Atom>()
  for index, need in needs {
    // Each need adds its own atoms after those of the earlier ones.
    invariant are_atoms_of(atoms, needs[..index])

    spec before = atoms
    if not need.may_split {
      atoms.push(Atom { index, byte: 0, need })
    } else if need.rows <= slowest_marked {
      for byte in 0..need.width {
        // There's an atom for each byte so far.
        invariant are_added(atoms, before, needs, index) and atoms.size == before.size + byte

        atoms.push(Atom { index, byte, need: Need { width: 1, rows: need.rows } })
      }
    }

    proof one_more_need(atoms, before, needs, index)
  }

  atoms
}

// Whether all that was added is atoms of the need at this index, in order.
spec fn are_added(atoms: [Atom], before: [Atom], needs: [Need], index: Int) -> Bool {
  before.is_prefix_of(atoms) and every k in before.size..atoms.size {
    is_atom_of(atoms[k], needs) and atoms[k].index == index and atoms[k].byte == k - before.size
  }
}

proof fn one_more_need(atoms: [Atom], before: [Atom], needs: [Need], index: Int) {
  require 0 <= index < needs.size, are_atoms_of(before, needs[..index])
  require are_added(atoms, before, needs, index), needs[index].rows > 1 or atoms.size > before.size
  claim are_atoms_of(atoms, needs[..index + 1])
}
