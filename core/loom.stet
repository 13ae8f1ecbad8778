// What's compiled from a schedule, once, for `weaving` and `separating` to run: a shuttle for each
// cohort, and a list of the sensors that are split.

import ./cohort { Cohort, Member, cohorts_of, share_no_sensor }
import ./jobs { Job, are_assigned, is_job_of, jobs_for }
import ./schedule { Schedule }
import ./shuttle { Shuttle, neighbors_are_bands }
import ./split { Split, are_splits_of, splits_of }

pub type Loom {
  pub readonly shuttles: List<Shuttle>,
  // For each sensor that isn't split, the index of its shuttle.
  pub readonly shuttle_of: List<Size?>,
  pub readonly jobs: List<Job>,
  pub readonly splits: List<Split>,
  pub readonly schedule: ProofOnly<Schedule>,
}
  claim every each in @shuttles { each.cohort.agrees_with(@schedule) }
  claim are_splits_of(@splits, @schedule)
  // Each other sensor has one shuttle, and is in a job.
  claim @shuttle_of.size == @schedule.slots.size
  claim every sensor, own in @shuttle_of {
    if own is some(i) {
      i < @shuttles.size and @shuttles[i].cohort.has_sensor(sensor)
    } else {
      @schedule.is_split(sensor)
    }
  }
  claim every i, each in @shuttles {
    every member in each.cohort.members {
      member.sensor < @shuttle_of.size and @shuttle_of[member.sensor] == i
    }
  }
  claim every job in @jobs { is_job_of(job, @shuttles) }
  claim every i, each in @shuttles { are_assigned(@jobs, @shuttles, i, each.cohort.members.size) }

pub fn Loom.new(schedule: Schedule) -> Loom {
  claim identical(result.schedule, schedule)

  cohorts = cohorts_of(schedule)
  var shuttles = List<Shuttle>()
  for i, each in cohorts {
    invariant shuttles.size == i and every done in 0..i { shuttles[done].cohort == cohorts[done] }

    shuttles.push(Shuttle(each))
  }

  shuttle_of = cohort_indexes(cohorts, schedule.sensors.size)
  (jobs, splits) = (jobs_for(shuttles), splits_of(schedule))
  Loom { shuttles, shuttle_of, jobs, splits, schedule: proof_only(schedule) }
}

// Returns the index of each sensor's cohort, if it has one.
fn cohort_indexes(cohorts: [Cohort], sensor_count: Size) -> List<Size?> {
  proved require share_no_sensor(cohorts)
  claim result.size == sensor_count
  claim every sensor, own in result {
    if own is some(i) { i < cohorts.size and cohorts[i].has_sensor(sensor) }
  }

  claim every i, each in cohorts {
    every member in each.members { member.sensor < sensor_count and result[member.sensor] == i }
  }

  var indexes = List<Size?>.filled(sensor_count, none)
  for i, each in cohorts {
    for member in each.members {
      invariant every done in 0..i {
        every other in cohorts[done].members {
          other.sensor < sensor_count and indexes[other.sensor] == done
        }
      }

      indexes[member.sensor] = i
    }
  }

  indexes
}

pub spec fn Loom.cohort_of(self, job: Int) -> Cohort {
  require 0 <= job < @jobs.size

  @shuttles[@jobs[job].shuttle].cohort
}

// The sensors that the job at this index separates.
pub fn Loom.members_of(self, job: Size) -> [Member] {
  require job < @jobs.size
  claim never panics
  claim every member in result { @cohort_of(job).members.has(member) }

  Job { shuttle, first, end } = @jobs[job]
  each = @shuttles[shuttle]
  proof neighbors_are_bands(each, first, end)
  each.cohort.members[each.bands[first].first..each.bands[end - 1].end]
}
