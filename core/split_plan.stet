// Finds slots for the needs that have to be whole, such that those that may be split have room too.
//
// They fit just when they would if each of those bytes were a need of its own. But there can be
// millions of bytes, so quicker ways are tried first.

import ./packing { can_be_packed }
import ./placement { Need, Outcome }
import ./pouring { Demand }
import ./slot { Position, Slot }

// Changing this changes which slots some sets get, and so the wire format.
pub const default_search_limit = 100_000

// A need that has to be whole, or one byte of a need that may be split.
pub data Piece { index: Size, byte: Size, need: Need }

// Whether these are pieces of the needs, in order, with one at least for each need of every row.
pub spec fn are_pieces_of(pieces: [Piece], needs: [Need]) -> Bool {
  (every k, piece in pieces {
    is_piece_of(piece, needs) and every j in 0..k {
      pieces[j].index < piece.index
        or (pieces[j].index == piece.index and pieces[j].byte < piece.byte)
    }
  })
    and every i, need in needs {
      need.rows > 1 or any piece in pieces { piece.index == i }
    }
}

pub spec fn is_piece_of(piece: Piece, needs: [Need]) -> Bool {
  needs.get(piece.index) is some(whole)
    and piece.need.rows == whole.rows
    and piece.need.width == (if whole.may_split { 1 } else { whole.width })
    and piece.byte + piece.need.width <= whole.width
}

// How many bytes a need has in every stretch of this many rows.
pub spec fn share_of(need: Need, cycle: Int) -> Int {
  if cycle % need.rows == 0 { need.width * (cycle / need.rows) } else { 0 }
}

// Whether some stretch of `cycle` rows would need more bytes than it has. The stretch that starts
// with a slower need that's whole has `extra` bytes of that too.
pub spec fn overflow(needs: [Need], row_size: Int, cycle: Int, extra: Int) -> Bool {
  cycle > 0
    and row_size * cycle <= 1 << 60
    and needs.sum(need => share_of(need, cycle)) + extra > row_size * cycle
    and (extra == 0 or any need in needs {
      not need.may_split and cycle % need.rows != 0 and extra <= min(need.width, row_size)
    })
}

pub spec fn are_hopeless(needs: [Need], row_size: Int) -> Bool {
  opaque
  (any cycle: Int {
    any extra: Int { overflow(needs, row_size, cycle, extra) }
  })
    or any pieces: List<Piece> {
      are_pieces_of(pieces, needs) and not can_be_packed(pieces.map(piece => piece.need), row_size)
    }
}

// `placed` has the slots of just the needs that have to be whole, in order.
//
// Marks can make the search harder, so if it gives up at the default limit, it's tried with fewer.
// That has to happen at that limit alone, or `search_limit` could decide which slots are found.
pub fn place(needs: [Need], row_size: Int, search_limit: Size) -> Outcome {
  claim terminates
  claim if result is :impossible { are_hopeless(needs, row_size) }

  if search_limit >= default_search_limit and needs.any(need => can_lose_its_mark(need, row_size)) {
    outcome = place_as_marked(needs, row_size, default_search_limit)
    if outcome is not :gave_up { return outcome }
    if place_with_fewer_marks(needs, row_size) is some(slots) { return :placed(slots) }
    if search_limit == default_search_limit { return :gave_up }
  }

  place_as_marked(needs, row_size, search_limit)
}

fn can_lose_its_mark(need: Need, row_size: Int) -> Bool {
  need.may_split and need.width <= row_size
}

// Searches as if each need that fits in a row had to be whole. Those that may be split then give
// their slots back, which leaves them room.
fn place_with_fewer_marks(needs: [Need], row_size: Int) -> List<Slot>? {
  claim terminates

  stricter = needs.map(need => {
    if can_lose_its_mark(need, row_size) { Need { ..need, may_split: false } } else { need }
  })

  :placed(found) = place_as_marked(stricter, row_size, default_search_limit) else return none
  var slots = List<Slot>(), whole_count = 0
  for i, need in stricter {
    if need.may_split { continue }
    if not needs[i].may_split { slots.push(found[whole_count]) }
    whole_count += 1
  }

  slots
}

// No step follows one that gave up, so a higher limit finds the same slots.
fn place_as_marked(needs: [Need], row_size: Int, search_limit: Size) -> Outcome {
  claim terminates
  claim if result is :impossible { are_hopeless(needs, row_size) }

  if not needs.any(need => need.may_split) { return search(needs, 1, row_size, search_limit) }
  if are_too_many(needs, row_size) { return :impossible }
  fits = placement.place_what_fits(needs, row_size)
  if not fits.has(:left_out) { return :placed(whole_slots(fits)) }

  // A need that's in every row has no choice to make, so its bytes cost the search little.
  outcome = search(needs, 1, row_size, search_limit)
  :placed(slots) = outcome else return outcome
  if pouring.has_room(slots, demands_of(needs, row_size)) { return outcome }

  // A need can only be in the way of slower ones. Each of its bytes is a choice, and the search
  // couldn't take more than `search_limit` of those back.
  most_rows = (needs.filter(need => not need.may_split).map(need => need.rows).max() else 1) / 2
  in_the_way = needs.filter(need => need.may_split and 1 < need.rows <= most_rows)
  if in_the_way.sum(need => Int(need.width)) > search_limit { return :gave_up }
  search(needs, most_rows, row_size, search_limit)
}

pub fn whole_slots(fits: [placement.Fit]) -> List<Slot> {
  fits.filter_map(fit => if fit is :whole(own) { some(own) } else { none })
}

// What the needs that may be split ask for, in order.
pub fn demands_of(needs: [Need], row_size: Int) -> List<Demand> {
  needs
    .filter(need => need.may_split)
    .map(need => { Demand { width: need.width, period: need.rows * row_size } })
}

fn are_too_many(needs: [Need], row_size: Int) -> Bool {
  claim if result { are_hopeless(needs, row_size) }

  for cycle in Set.of(needs.map(need => need.rows)) {
    slower = needs.filter(need => not need.may_split and cycle % need.rows != 0)
    extra = min(slower.map(need => Int(need.width)).max() else 0, row_size)
    wanted = needs.sum(need => {
      if cycle % need.rows == 0 { i128(need.width) * i128(cycle / need.rows) } else { 0 }
    })

    room: Position = cycle * row_size
    if wanted + i128(extra) > i128(room) {
      prove wanted == needs.sum(need => share_of(need, cycle))
      prove overflow(needs, row_size, cycle, extra)
      return true
    }
  }

  false
}

// Of the needs that may be split, this leaves out those that come less often than every row and
// than once in `most_rows`. If there's no way even so, there's none with them.
fn search(needs: [Need], most_rows: Int, row_size: Int, search_limit: Size) -> Outcome {
  claim terminates
  claim if result is :impossible { are_hopeless(needs, row_size) }

  pieces = pieces_of(needs, max(most_rows, 1))
  outcome = placement.place(pieces.map(piece => piece.need), row_size, search_limit)
  :placed(found) = outcome else return outcome
  var slots = List<Slot>()
  for k, own in found {
    if not needs[pieces[k].index].may_split { slots.push(own) }
  }

  :placed(slots)
}

fn pieces_of(needs: [Need], most_rows: Int) -> List<Piece> {
  require most_rows >= 1
  claim are_pieces_of(result, needs)

  var pieces = List<Piece>()
  for index, need in needs {
    // Each need adds its own pieces after those of the earlier ones.
    invariant are_pieces_of(pieces, needs[..index])

    spec before = pieces
    if not need.may_split {
      pieces.push(Piece { index, byte: 0, need })
    } else if need.rows <= most_rows {
      for byte in 0..need.width {
        // There's a piece for each byte so far.
        invariant are_added(pieces, before, needs, index) and pieces.size == before.size + byte

        pieces.push(Piece { index, byte, need: Need { width: 1, rows: need.rows } })
      }
    }

    proof one_more_need(pieces, before, needs, index)
  }

  pieces
}

// Whether all that was added is pieces of the need at this index, in order.
spec fn are_added(pieces: [Piece], before: [Piece], needs: [Need], index: Int) -> Bool {
  before.is_prefix_of(pieces) and every k in before.size..pieces.size {
    is_piece_of(pieces[k], needs) and pieces[k].index == index and pieces[k].byte == k - before.size
  }
}

proof fn one_more_need(pieces: [Piece], before: [Piece], needs: [Need], index: Int) {
  require 0 <= index < needs.size, are_pieces_of(before, needs[..index])
  require are_added(pieces, before, needs, index),
    needs[index].rows > 1 or pieces.size > before.size
  claim are_pieces_of(pieces, needs[..index + 1])
}
