// A sensor whose readings travel in several parts. It's in no cohort, since a reading can have a
// million parts, and a call should only pay for those in its own frames.
//
// `split_plan` finds room for such sensors, `split_send` weaves them, and `split_receive` puts
// their readings together again.

import ./pace { Pace }
import ./parts { Part, are_parts_of }
import ./schedule { Schedule, sensor_is_sound }
import ./slot { PayloadSize, Slot, Width }

pub type Split {
  pub readonly sensor: Size,
  pub readonly width: Width,
  pub readonly parts: List<Part>,
  pub readonly payload_size: PayloadSize,
  pub readonly pace: Pace,
}
  claim are_parts_of(@parts, @width)
  claim every part in @parts { part.slot.stays_in_frames(@payload_size) }

pub spec fn Split.agrees_with(self, schedule: Schedule) -> Bool {
  @sensor < schedule.sensors.size
    and schedule.is_split(@sensor)
    and @parts == schedule.parts[@sensor]
    and @width == schedule.sensors[@sensor].width
    and @pace.rate == schedule.sensors[@sensor].rate
    and @payload_size == schedule.link.payload_size
}

// Whether there's one for each sensor that's split, in order.
pub spec fn are_splits_of(splits: [Split], schedule: Schedule) -> Bool {
  (every k, split in splits {
    split.agrees_with(schedule) and every j in 0..k { splits[j].sensor < split.sensor }
  })
    and every sensor in 0..schedule.sensors.size {
      not schedule.is_split(sensor) or any split in splits { split.sensor == sensor }
    }
}

pub fn splits_of(schedule: Schedule) -> List<Split> {
  claim are_splits_of(result, schedule)

  var splits = List<Split>()
  for i, sensor in schedule.sensors {
    if not schedule.is_split(i) { continue }
    proof sensor_is_sound(schedule, i)
    splits.push(Split {
      sensor: i,
      width: sensor.width,
      parts: schedule.parts[i],
      payload_size: schedule.link.payload_size,
      pace: Pace.of(sensor.rate),
    })
  }

  splits
}

pub fn Split.last_slot(self) -> Slot { @parts[@parts.size - 1].slot }
