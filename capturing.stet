part of weaver

// Makes a capture of the frames that were found, for both `separate` and a `Receiver`.

// `spare` is an earlier capture's series, unchanged, whose memory is used again.
fn Layout.capture(
  self,
  received: [u8],
  take found: List<Arrival>,
  frames: Span,
  is_start_known: Bool,
  skipped_bytes: Size,
  take spare: List<Series>?,
  edit backlog: Backlog,
) -> Capture {
  proved require @format.are_frames_of(found, received, 0, received.size)
  proved require frames.end <= @frame_limit(), if spare is some(lent) { can_reuse(@loom, lent) }
  proved require is_backlog_of(backlog, @schedule)
  claim never panics
  claim result.frames == frames and result.skipped_bytes == skipped_bytes
  claim result.is_start_known == is_start_known
  claim @is_capture_of(result, received, found, old backlog) and can_reuse(@loom, result.series)
  claim is_backlog_of(backlog, @schedule)
    and @has_kept(backlog, old backlog, @supply_of(result, received, found))

  proof found_frames_are_whole(@format, found, received)
  spec all_found = found  // The next step uses the list up, and the proof still needs it.
  kept = Reception.of(found, frames, received, @format.payload_size)
  var all_series = take spare else fresh_series(@loom, @schedule.sensors, frames.first)
  separating.separate(@loom, kept, received, edit all_series)
  spec unsplit = all_series
  splice_all(@loom.splits, proof_only(@schedule), kept, received, edit backlog, edit all_series)
  proof splits_leave_it_reusable(@loom, all_series, unsplit)
  proof one_copy_is_enough(self, all_series, received, all_found, kept, old backlog, backlog)

  Capture {
    series: all_series,
    frames,
    is_start_known,
    lost_frames: frames.size() - kept.arrivals.size,
    conflicts: kept.conflicts,
    repeated_frames: kept.repeated_frames,
    stray_frames: kept.stray_frames,
    skipped_bytes,
  }
}

// Whether `found` is the intact frames in these bytes, and the capture has just their readings and
// those that they finish in the backlog, each under its own sensor and number. Frames that disagree
// about a counter aren't believed. Whatever their counters say, the readings that weren't already
// begun take up no more bytes than were received.
spec fn Layout.is_capture_of(
  self,
  capture: Capture,
  received: [u8],
  found: [Arrival],
  backlog: Backlog,
) -> Bool {
  opaque
  payload_size = @schedule.link.payload_size
  @format.are_frames_of(found, received, 0, received.size)
    and (every counter: Int {
      capture.conflicts.has(counter)
        == (capture.frames.has(counter) and is_disputed(found, received, payload_size, counter))
    })
    and capture.series.sum(own => Int(own.bytes.size))
      <= received.size + size_when_finished(backlog, @schedule)
    and capture.series.size == @schedule.sensors.size
    and every i, own in capture.series {
      is_series_of(own, i, @schedule, backlog, @supply_of(capture, received, found))
    }
}

spec fn Layout.supply_of(self, capture: Capture, received: [u8], found: [Arrival]) -> Supply {
  believed = found.filter(one => not capture.conflicts.has(one.counter))
  Supply { frames: capture.frames, believed, received, payload_size: @schedule.link.payload_size }
}

// Whether `after` has all that can still be used of each split sensor's next reading.
spec fn Layout.has_kept(self, after: Backlog, before: Backlog, supply: Supply) -> Bool {
  every i, own in @schedule.parts {
    not @schedule.is_split(i) or is_kept(held_in(after, i), own, held_in(before, i), supply)
  }
}

// The series were filled from one copy of each frame that's believed, and the claims speak of all
// the copies that were found. It comes to the same.
proof fn one_copy_is_enough(
  layout: Layout,
  all_series: [Series],
  received: [u8],
  found: [Arrival],
  kept: Reception,
  before: Backlog,
  after: Backlog,
) {
  spec (schedule, size) = (layout.schedule, layout.schedule.link.payload_size)
  spec once = Supply.of(kept, received, size)
  spec all = Supply { ..once, believed: found.filter(one => not kept.conflicts.has(one.counter)) }

  require kept.is_verdict_on(found, received, size), kept.arrivals.size * size <= received.size
  require all_series.size == schedule.sensors.size, layout.has_kept(after, before, once)
  require every i, own in all_series { is_series_of(own, i, schedule, before, once) }

  claim all_series.sum(own => Int(own.bytes.size))
    <= received.size + size_when_finished(before, schedule)
  claim every i, own in all_series { is_series_of(own, i, schedule, before, all) }
  claim layout.has_kept(after, before, all)

  series_fit_in_the_payloads(all_series, schedule, before, once)
  prove every i, own in all_series {
    is_series_of(own, i, schedule, before, all)
      and (not schedule.is_split(i)
        or is_kept(held_in(after, i), schedule.parts[i], held_in(before, i), all))
  } by {
    if schedule.is_split(i) {
      (held, left) = (held_in(before, i), held_in(after, i))
      copies_supply_the_same(own, left, schedule.parts[i], held, kept, found, received, size)
    } else {
      copies_change_nothing(own, schedule.slots[i], size, kept, found, received)
    }
  }
}
