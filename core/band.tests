fn slots_of(period: Int, pairs: [(Int, Int)]) -> List<Slot> {
  pairs.map(((offset, width)) => Slot { offset, width, period })
}

fn sensors_by_band(slots: [Slot], payload_size: Int) -> List<List<Int>> {
  bands_of(slots, payload_size).map(band => band.columns.map(column => Int(column.sensor)))
}

test "fields of different widths are padded to one unit" {
  [band] = bands_of(slots_of(32, [(8, 2), (5, 3)]), 32) else panic("they should share a band")
  expect band.unit == 4 and band.lead.offset == 5
  expect band.spread[..6] == [0, 1, 2, 0, 3, 4]
  expect band.gather[..5] == [0, 1, 2, 4, 5]
  expect band.owned[..6] == [0xff, 0xff, 0xff, 0xff, 0xff, 0]
  expect band.columns[0].squeeze[..12] == [0, 1, 2, 4, 5, 6, 8, 9, 10, 12, 13, 14]
}

test "a window holds several readings of a fast sensor" {
  [band] = bands_of(slots_of(5, [(0, 2), (2, 1)]), 20) else panic("they should share a band")
  expect band.readings_per_window == 3 and band.unit == 8
  expect band.spread[..11] == [0, 1, 5, 6, 10, 11, 0, 0, 2, 7, 12]
}

test "a band ends with its window, its columns, its frame or its rate" {
  expect sensors_by_band(slots_of(64, [(0, 1), (15, 1), (16, 1)]), 64) == [[0, 1], [2]]
  expect sensors_by_band(slots_of(64, [(0, 5), (5, 1), (6, 1)]), 64) == [[0, 1], [2]]
  expect sensors_by_band(slots_of(64, [(6, 1), (7, 1), (8, 1)]), 8) == [[0, 1], [2]]
  expect sensors_by_band(slots_of(64, [(0, 1)]) + slots_of(32, [(1, 1)]), 64) == [[1], [0]]
}

test "a sensor that's wider than a window is in no band" {
  expect sensors_by_band(slots_of(64, [(0, 17), (17, 16)]), 64) == [[1]]
}
