import ./pace { Pace }
import ./rate { Rate }
import ./slot { Slot }

fn cohort_of(period: Int, payload_size: Int, pairs: [(u32, u32)]) -> Cohort {
  Cohort {
    lead: Slot { offset: pairs[0].0, width: pairs[0].1, period },
    payload_size,
    pace: Pace.of(Rate.hz(1)),
    members: List.filled_by(pairs.size, i => Member {
      sensor: i,
      at: pairs[i].0,
      width: pairs[i].1,
    }),
  }
}

fn only_masks(cohort: Cohort) -> Masks {
  [Band { masks: some(masks), .. }] = bands_of(cohort) else panic("they should share a band")
  masks
}

fn band_sizes(pairs: [(u32, u32)]) -> List<Int> {
  bands_of(cohort_of(64, 64, pairs)).map(band => band.end - band.first)
}

test "fields of different widths are padded to one unit" {
  masks = only_masks(cohort_of(32, 32, [(5, 3), (8, 2)]))
  expect masks.unit == 4 and masks.window_at == header_size + 5
  expect masks.field_sizes[..3] == [3, 2, 0]
  expect masks.spread[..6] == [0, 1, 2, 0, 3, 4]
  expect masks.gather[..5] == [0, 1, 2, 4, 5]
  expect masks.owned[..6] == [0xff, 0xff, 0xff, 0xff, 0xff, 0]
  expect paddings[2][3].squeeze[..12] == [0, 1, 2, 4, 5, 6, 8, 9, 10, 12, 13, 14]
}

test "a window holds several readings of a fast sensor" {
  masks = only_masks(cohort_of(5, 20, [(0, 2), (2, 2)]))
  expect masks.field_sizes[0] == 4 and masks.window_at == header_size - 2
  expect masks.spread[..8] == [2, 3, 7, 8, 4, 5, 9, 10]
}

test "a window never leaves its frame" {
  expect only_masks(cohort_of(64, 32, [(31, 1)])).window_at == 8 + 32 + 4 - window_size
  expect only_masks(cohort_of(4, 4, [(3, 1)])).window_at == 0
  expect bands_of(cohort_of(3, 3, [(0, 1)]))[0].masks is none
}

test "a band ends with its window or its columns" {
  expect band_sizes([(0, 1), (15, 1), (16, 1)]) == [2, 1]
  expect band_sizes([(0, 5), (5, 1), (6, 1)]) == [2, 1]
  expect band_sizes([(0, 2), (2, 1), (3, 1)]) == [3]
}

test "a sensor that's wider than a window has no masks" {
  expect bands_of(cohort_of(64, 64, [(0, 17), (17, 16)])).map(band => band.masks is none)
    == [true, false]
}
