// Shares out the work of separating a large input among threads.

import ./shuttle { Shuttle }

// More jobs share the work out better, but each then uses less of the cache lines that it reads.
const jobs_per_payload = 6

// Neighboring bands of one shuttle, which one thread separates.
pub data Job { shuttle: Size, first: Size, end: Size }

pub fn jobs_for(shuttles: [Shuttle]) -> List<Job> {
  claim every job in result { is_job_of(job, shuttles) }
  claim every i, each in shuttles { are_assigned(result, shuttles, i, each.cohort.members.size) }

  var jobs = List<Job>()
  for i, each in shuttles {
    spec before = jobs
    var first = 0, bytes = 0
    for k, band in each.bands {
      invariant before.is_prefix_of(jobs) and every job in jobs { is_job_of(job, shuttles) }
      invariant 0 <= first <= k and (k < each.bands.size or first == k)
      invariant are_assigned(jobs, shuttles, i, each.bands.get(first - 1)?.end else 0)

      for member in each.cohort.members[band.first..band.end] { bytes += member.width }
      if bytes * jobs_per_payload >= each.cohort.lead.period or k + 1 == each.bands.size {
        jobs.push(Job { shuttle: i, first, end: k + 1 })
        (first, bytes) = (k + 1, 0)
      }
    }
  }

  jobs
}

pub spec fn is_job_of(job: Job, shuttles: [Shuttle]) -> Bool {
  job.shuttle < shuttles.size and job.first < job.end <= shuttles[job.shuttle].bands.size
}

// Whether each of a shuttle's first `count` members is in some job.
pub spec fn are_assigned(jobs: [Job], shuttles: [Shuttle], index: Int, count: Int) -> Bool {
  every member in 0..count {
    any job in jobs {
      job.shuttle == index
        and is_job_of(job, shuttles)
        and shuttles[index].bands[job.first].first
          <= member
          < shuttles[index].bands[job.end - 1].end
    }
  }
}
