// The player's best result on each job, which the browser keeps.
import json { Json }
import ./jobs { JobName }
import ./shift { Stars }

// `best` is private, so that stars can only get into it by `record`, which app.stet's claim is
// about.
pub type Progress { best: Map<JobName, Stars> = Map() }
pub Progress is Json

pub fn Progress.new() -> Progress {
  claim every job: JobName { result.stars(job) == 0 }

  Progress {}
}

pub fn Progress.stars(self, job: JobName) -> Stars { @best.get(job) else 0 }

pub fn Progress.record(edit self, job: JobName, stars: Stars) {
  claim @stars(job) == max(old @stars(job), stars)
  claim every other: JobName { other == job or @stars(other) == old @stars(other) }

  if stars > @stars(job) { @best[job] = stars }
}

pub fn Progress.total(self) -> Int { JobName.all.sum(job => Int(@stars(job))) }

// The first job that hasn't been passed, or else the last one.
pub fn Progress.next_job(self) -> JobName {
  JobName.all.first_where(job => @stars(job) == 0) else :leviathan
}

test "a worse result doesn't replace a better one" {
  var progress = Progress()
  progress.record(:tiddler, 2)
  progress.record(:tiddler, 1)
  progress.record(:kraken, 3)
  progress.record(:camel, 0)
  expect progress.stars(:tiddler) == 2 and progress.total() == 5
  expect progress.next_job() == :camel
}
