// Gives fast and slow readings regular slots in a repeating frame, and separates received frames
// into timed series.

pub module

import ./core/rate
import ./core/slot

pub type PayloadSize = slot.PayloadSize

pub type Span = slot.Span

pub type Width = slot.Width

pub type Position = slot.Position

pub type Interval = rate.Interval

pub type Count = rate.Count

pub type Rate = rate.Rate
pub type Slot = slot.Slot
