import ./helpers { coated }
import ./ride { Ending }

fn endings(job: Job, coats: fn(Int) -> Int) -> List<Ending> {
  job.send_dummies(coated(job.slide, coats)).map(ride => ride.ending)
}

fn passes(job: Job, coats: fn(Int) -> Int) -> Bool {
  endings(job, coats).all(ending => ending == :passed)
}

test "following the chalk passes every job" {
  job = Job(each(JobName.all))
  expect passes(job, panel => job.coats_wanted(panel))
}

test "an untouched slide leaves someone stuck, and nobody too quick" {
  untouched = endings(Job(each(JobName.all)), _ => 0)
  expect untouched.has(:stuck) and untouched.all(ending => ending is :stuck | :passed)
}

test "polishing a whole slide evenly never passes" {
  coats = each(1, 2, 3)
  expect not passes(Job(each(JobName.all)), _ => coats)
}

test "every mark matters" {
  job = Job(each(JobName.all))
  for mark in job.marks {
    opposite = if mark.coats == 0 { 3 } else { 0 }
    expect not passes(job, panel => {
      if mark.from <= panel < mark.to { opposite } else { job.coats_wanted(panel) }
    })
  }
}

test "the marks are on the slide, in order, and the slickest trousers go first" {
  job = Job(each(JobName.all))
  edges = [0] + job.marks.flat_map(mark => [mark.from, mark.to]) + [job.slide.panel_count]
  expect edges == edges.sorted()
  expect job.dummies == job.dummies.sorted_by(trousers => trousers.cling)
}

expect JobName.tiddler.next() == some(:camel)
expect JobName.leviathan.next() is none
