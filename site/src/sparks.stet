// Glitter from the slippers, and fireworks for a job well done. None of it affects the game.
import math { tau }

pub data Spark { x: F64, y: F64, across: F64, up: F64, size: F64, hue: Int, seconds_left: F64 }

pub var all: List<Spark> = []

pub fn glitter(x: F64, y: F64) { burst(x, y + 0.2, count: 7, speed: 3.0, hue: 45) }

pub fn dust(x: F64, y: F64) { burst(x, y + 0.2, count: 12, speed: 4.0, hue: 330) }

// Bursts somewhere over a slide of this length, and is sized to be seen from far enough to see it
// all.
pub fn firework(length: F64, height: F64) {
  (x, y) = (length * (0.1 + 0.5 * chance()), height * (1.1 + 0.7 * chance()))
  burst(x, y, count: 45, speed: length / 3.5, hue: Random.below(360))
}

fn burst(x: F64, y: F64, count: Int = 1, speed: F64 = 1.0, hue: Int = 0) {
  if Window.matches_media("(prefers-reduced-motion: reduce)") { return }
  for _ in 0..count {
    (angle, pace) = (chance() * tau, speed * (0.4 + 0.6 * chance()))
    @all.push(Spark {
      x,
      y,
      across: pace * angle.cos(),
      up: pace * angle.sin() + 2.0,
      size: speed.sqrt() * 0.12,
      hue,
      seconds_left: 0.5 + chance() * speed.sqrt() * 0.3,
    })
  }
}

fn chance() -> F64 { F64(Random.below(1000)) / 1000.0 }

pub fn advance(seconds: F64) {
  if @all.is_empty() { return }
  drag = (-2.2 * seconds).exp()
  for edit spark in @all {
    spark.x += spark.across * seconds
    spark.y += spark.up * seconds
    spark.across *= drag
    spark.up = spark.up * drag - 3.0 * seconds
    spark.seconds_left -= seconds
  }

  @all.retain(spark => spark.seconds_left > 0.0)
}
