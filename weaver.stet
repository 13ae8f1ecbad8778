// Gives fast and slow readings regular slots in a repeating frame, and separates received frames
// into timed series.

pub module

import ./core/rate

pub type Interval = rate.Interval

pub type Count = rate.Count

pub type Rate = rate.Rate
