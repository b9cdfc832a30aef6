// The player's best result on each job, which the browser keeps.
import json { Json }
import ./jobs { JobName }
import ./shift { Stars }

// `best` has the days' stars, and `records` the fewest coats that have passed at night. A save
// uses those two names. They're private, so that they only change by `award_stars` and
// `try_for_record`, which app.stet's claims are about.
pub type Progress { best: Map<JobName, Stars> = Map(), records: Map<JobName, Int> = Map() }
  // A save that breaks this is damaged, and can't be read.
  claim every job, coats in @records { 1 <= coats <= job.tin }

pub Progress is Json { omits_defaults = true }

pub fn Progress.new() -> Progress {
  claim every job: JobName { result.stars(job) == 0 and result.night_record(job) is none }

  Progress {}
}

pub fn Progress.stars(self, job: JobName) -> Stars { @best.get(job) else 0 }

pub fn Progress.award_stars(edit self, job: JobName, stars: Stars) {
  claim @stars(job) == max(old @stars(job), stars)
  claim every other: JobName { other == job or @stars(other) == old @stars(other) }
  claim identical(@records, old @records)

  if stars > @stars(job) { @best[job] = stars }
}

pub fn Progress.night_record(self, job: JobName) -> Int? { @records.get(job) }

// Returns whether these coats are a new record.
pub fn Progress.try_for_record(edit self, job: JobName, coats: Int) -> Bool {
  require 1 <= coats <= job.tin
  claim result == match old @night_record(job) {
    none => true
    some(before) => coats < before
  }

  claim if result { @night_record(job) == some(coats) } else { identical(self, old self) }
  claim every other: JobName {
    other == job or @night_record(other) == old @night_record(other)
  }

  // No record is lost or gets worse, and no star changes.
  claim every other, before in old @records { @records.get(other) is some(now) and now <= before }
  claim identical(@best, old @best)

  if @night_record(job) is some(before) and before <= coats { return false }
  @records[job] = coats
  true
}

pub fn Progress.has_moon(self, job: JobName) -> Bool {
  @night_record(job) is some(coats) and coats <= job.par
}

pub fn Progress.total_stars(self) -> Int { JobName.all.sum(job => Int(@stars(job))) }

// The first job that hasn't been passed, or else the last one.
pub fn Progress.next_job(self) -> JobName {
  JobName.all.first_where(job => @stars(job) == 0) else :leviathan
}

test "a worse result doesn't replace a better one" {
  var progress = Progress()
  progress.award_stars(:tiddler, 2)
  progress.award_stars(:tiddler, 1)
  progress.award_stars(:kraken, 3)
  progress.award_stars(:camel, 0)
  expect progress.stars(:tiddler) == 2 and progress.total_stars() == 5
  expect progress.next_job() == :camel
}

test "a night is a record if it's the first or has fewer coats, and earns a moon at par" {
  var progress = Progress()
  for (coats, is_new, record, has_moon) in [
    (8, true, 8, false), (5, true, 5, false), (4, true, 4, true), (4, false, 4, true),
    (6, false, 4, true), (3, true, 3, true),
  ] {
    expect progress.try_for_record(:tiddler, coats) == is_new
    expect progress.night_record(:tiddler) == record and progress.has_moon(:tiddler) == has_moon
  }

  expect progress.total_stars() == 0 and progress.night_record(:camel) is none
  expect not progress.has_moon(:camel)
}

test "a save that has only stars keeps them, and has no records" {
  progress = json.decode<Progress>(`{"best":[["tiddler",3],["camel",1]]}`)
  expect JobName.all.map(job => Int(progress.stars(job))) == [3, 1, 0, 0, 0, 0]
  expect JobName.all.all(job => progress.night_record(job) is none)
}

test "a save can only be read if each record is from 1 to its own slide's tin" {
  job = each(JobName.all)
  readable = [-1, 0, 1, job.tin, job.tin + 1].filter(coats => {
    json.try_decode<Progress>(json.fill(`{"records":[[?,?]]}`, job.name, coats)) is not none
  })

  expect readable == [1, job.tin]
}
