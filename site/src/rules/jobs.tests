import ./helpers { chalked, chalked_and, coated, mirrored }
import ./ride { Ending }

fn endings(job: Job, coats: fn(Int) -> Int) -> List<Ending> {
  job.send_dummies(coated(job.slide, coats)).map(ride => ride.ending)
}

fn passes(job: Job, coats: fn(Int) -> Int) -> Bool {
  endings(job, coats).all(ending => ending == :passed)
}

test "following the chalk passes every job" {
  job = Job(each(JobName.all))
  expect passes(job, panel => job.coats_wanted(panel))
}

// How each dummy's ride ends, and at what speed, in tenths of a km/h.
fn arrivals(job: Job, coats: [Int]) -> List<(Ending, Int)> {
  job.send_dummies(coated(job.slide, panel => coats[panel]))
    .map(ride => { (ride.ending, ride.last_speed()) })
}

// Saved stars were earned against these numbers.
test "each slide keeps its limit and its time, and each cloth its cling" {
  expect JobName.all.map(name => Int(name.speed_limit)) == [18, 21, 23, 23, 24, 26]
  expect JobName.all.map(name => name.seconds) == [60, 45, 50, 65, 65, 80]
  expect Trousers.all.map(trousers => trousers.cling) == [118, 111, 100, 92, 85]
}

// Saved records are read against these numbers.
test "each slide keeps its tin and its par" {
  expect JobName.all.map(name => name.tin) == [8, 14, 15, 24, 20, 34]
  expect JobName.all.map(name => name.par) == [4, 10, 10, 17, 14, 28]
}

table speeds_on_the_chalk(name: JobName) -> List<Int> {
  :tiddler     => [158, 118]
  :camel       => [195, 164, 114]
  :red_herring => [211, 150, 90]
  :sea_serpent => [214, 183, 95]
  :kraken      => [219, 191, 150, 73]
  :leviathan   => [246, 220, 185, 130, 74]
}

test "on the chalk, every dummy passes, each at its own fixed speed" {
  job = Job(each(JobName.all))
  expect arrivals(job, chalked(job))
    == speeds_on_the_chalk(job.name).map(speed => (Ending.passed, speed))
}

test "one coat near the Leviathan's finish takes satin over its limit" {
  job = Job(:leviathan)
  over = arrivals(job, chalked_and(job, [61, 62, 63, 64]))
  expect over[0] == (:too_fast, 262)
  under = arrivals(job, chalked_and(job, [62, 63, 64]))
  expect under[0] == (:passed, 256) and under.all(((ending, _)) => ending == :passed)
}

test "a few coats beyond the chalk still pass on the Tiddler and the Kraken" {
  (tiddler, kraken) = (Job(:tiddler), Job(:kraken))
  expect arrivals(tiddler, chalked_and(tiddler, [6, 7])) == [(:passed, 177), (:passed, 144)]
  expect arrivals(kraken, chalked_and(kraken, [21, 22, 23]))
    == [(:passed, 227), (:passed, 200), (:passed, 162), (:passed, 98)]
}

test "three coats on all the Camel's yellow are too many for the tracksuit" {
  camel = Job(:camel)
  expect arrivals(camel, mirrored(camel)) == [(:too_fast, 224), (:passed, 201), (:passed, 169)]
}

test "an untouched slide leaves someone stuck, and nobody too quick" {
  untouched = endings(Job(each(JobName.all)), _ => 0)
  expect untouched.has(:stuck) and untouched.all(ending => ending is :stuck | :passed)
}

test "polishing a whole slide evenly never passes" {
  coats = each(1, 2, 3)
  expect not passes(Job(each(JobName.all)), _ => coats)
}

test "every mark matters" {
  job = Job(each(JobName.all))
  for mark in job.marks {
    opposite = if mark.coats == 0 { 3 } else { 0 }
    expect not passes(job, panel => {
      if mark.from <= panel < mark.to { opposite } else { job.coats_wanted(panel) }
    })
  }
}

test "the marks are on the slide, in order, and the slickest trousers go first" {
  job = Job(each(JobName.all))
  edges = [0] + job.marks.flat_map(mark => [mark.from, mark.to]) + [job.slide.panel_count]
  expect edges == edges.sorted()
  expect job.dummies == job.dummies.sorted_by(trousers => trousers.cling)
}

expect JobName.tiddler.next() == some(:camel)
expect JobName.leviathan.next() is none
