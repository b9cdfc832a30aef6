// The six slides on the pier, and what the foreman wants done to each.
import ./ride { Ride, SpeedLimit, Trousers }
import ./slide { Slide, Slope }
import ./surface { Coats, Surface }

// `tin` and `par` are for the night shift, and count coats.
pub table JobName | title: Str        | seconds: Int | speed_limit: SpeedLimit | tin: Int | par: Int {
  tiddler         | "The Tiddler"     | 60           | 18                      | 8        | 4
  camel           | "The Camel"       | 45           | 21                      | 14       | 10
  red_herring     | "The Red Herring" | 50           | 23                      | 15       | 10
  sea_serpent     | "The Sea Serpent" | 65           | 23                      | 24       | 17
  kraken          | "The Kraken"      | 65           | 24                      | 20       | 14
  leviathan       | "The Leviathan"   | 80           | 26                      | 34       | 28
}

// The foreman's chalk, over the panels from `from` up to `to`. No coats means "keep this dull".
// Following every mark passes the test, though other patterns can too.
pub data Mark { from: Int, to: Int, coats: Coats }

pub data Job {
  name: JobName,
  slide: Slide,
  dummies: List<Trousers>,
  marks: List<Mark>,
  shows_coats: Bool = true,
}

pub fn JobName.next(self) -> JobName? { JobName.all.get(Int(self) + 1) }

pub table advice(name: JobName) -> Str {
  :tiddler     => "Nobody gets over the hump. Give it two coats, one each way, and leave the dip alone."
  :camel       => "Two humps, and they don't want the same. Count your coats."
  :red_herring => "The first hump is fine as it is. The second needs a mirror, so mind your feet."
  :sea_serpent => "Damp trunks stick to anything, and tracksuits to nothing. Please them both."
  :kraken      => "The rain has washed my numbers off. Start light, and let the dummies tell you."
  :leviathan   => "Four humps, five dummies and no numbers. Do this one and the slippers are yours."
}

// The slickest trousers go first, so that no dummy runs into another.
pub fn Job.new(name: JobName) -> Job {
  claim result.name == name

  // The last two slides don't say how many coats.
  claim result.shows_coats == (name is not :kraken | :leviathan)

  // With nobody to ride it, any slide would be approved.
  claim result.dummies.size > 0

  match name {
    :tiddler => Job {
      name,
      slide: slide_of([(7, -7.0), (5, 2.1), (7, -3.5)]),
      dummies: [:denim, :corduroy],
      marks: [dull(3, 8), shine(8, 14, 2), dull(16, 22)],
    }
    :camel => Job {
      name,
      slide: slide_of([(7, -6.8), (6, 1.7), (7, -5.5), (5, 1.3), (7, -3.6)]),
      dummies: [:tracksuit, :denim, :corduroy],
      marks: [dull(4, 8), shine(8, 15, 1), dull(17, 21), shine(21, 27, 2), dull(30, 35)],
    }
    :red_herring => Job {
      name,
      slide: slide_of([(9, -8.3), (6, 1.3), (8, -6.7), (6, 2.0), (8, -3.4)]),
      dummies: [:satin, :denim, :corduroy],
      marks: [dull(7, 17), shine(24, 31, 3), dull(35, 40)],
    }
    :sea_serpent => Job {
      name,
      slide: slide_of([(7, -6.9), (5, 1.7), (8, -6.7), (5, 1.4), (7, -6.2), (5, 1.4), (7, -3.0)]),
      dummies: [:tracksuit, :denim, :trunks],
      marks: [shine(8, 14, 2), dull(17, 21), shine(21, 27, 1), dull(29, 33), shine(33, 39, 3)],
    }
    :kraken => Job {
      name,
      slide: slide_of([(7, -5.7), (5, 1.7), (8, -8.0), (6, 1.5), (8, -7.4), (5, 1.4), (7, -2.4)]),
      dummies: [:satin, :tracksuit, :denim, :corduroy],
      marks: [shine(8, 14, 3), dull(18, 28), shine(35, 41, 2), dull(44, 49)],
      shows_coats: false,
    }
    :leviathan => Job {
      name,
      slide: slide_of([
        (7, -7.1), (6, 1.8), (7, -6.2), (5, 1.3), (9, -8.2), (5, 1.3), (9, -6.5), (6, 1.3),
        (7, -3.0),
      ]),
      dummies: [:satin, :tracksuit, :denim, :corduroy, :trunks],
      marks: [shine(8, 15, 2), shine(21, 27, 1), dull(31, 41), shine(49, 56, 3), dull(59, 64)],
      shows_coats: false,
    }
  }
}

// Takes each slope's panels and rise, and adds the level stretch that every slide ends with.
fn slide_of(slopes: [(Int, F64)]) -> Slide {
  Slide(slopes.map(((panels, rise)) => Slope { panels, rise }) + [Slope { panels: 3, rise: 0.0 }])
}

fn shine(from: Int, to: Int, coats: Coats) -> Mark { Mark { from, to, coats } }
fn dull(from: Int, to: Int) -> Mark { Mark { from, to, coats: 0 } }

pub fn Job.mark_at(self, panel: Int) -> read Mark? {
  @marks.first_where(mark => mark.from <= panel < mark.to)
}

// The coats that the chalk asks for on a panel.
pub fn Job.coats_wanted(self, panel: Int) -> Coats {
  claim if any mark in @marks { mark.from <= panel < mark.to } {
    any mark in @marks { mark.from <= panel < mark.to and result == mark.coats }
  } else {
    result == 0
  }

  @mark_at(panel)?.coats else 0
}

pub fn Job.send_dummies(self, surface: Surface) -> List<Ride> {
  @dummies.map(trousers => Ride(@slide, surface, trousers, @name.speed_limit))
}
