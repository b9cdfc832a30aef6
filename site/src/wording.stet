// What the page says about the dummies' rides.
import ./rules/jobs { Job }
import ./rules/ride { Ride }
import ./rules/shift { Verdict }
import ./rules/slide { Slide, meters }

pub fn outcome(job: Job, ride: Ride) -> Text {
  speed = "{in_km_per_hour(ride.last_speed())} km/h"
  hump = hump_near(job.slide, meters(ride.reach()))
  match ride.ending {
    :passed => "Arrived at {speed}"
    :too_fast => "Too fast, at {speed}"
    :stuck => if hump is some(number) {
      "Stuck on hump {number}"
    } else {
      "Stopped short of the end"
    }
    :flew_off => if hump is some(number) { "Flew off hump {number}" } else { "Flew off" }
  }
}

fn in_km_per_hour(tenths: Int) -> Text { "{tenths / 10}.{tenths % 10}" }

// A dash stands for a top that the dummy didn't reach still moving.
pub fn hump_speeds(slide: Slide, ride: Ride) -> Text {
  slide.crest_places().map(top => ride.speed_at(top).map(in_km_per_hour) else "—").join(", ")
}

// A hump takes in the way up to it, and the first few meters over its top.
fn hump_near(slide: Slide, x: F64) -> Int? {
  index = try slide.crests().find_where(crest => x < crest + 5.0)
  index + 1
}

pub table headline(verdict: Verdict) -> Str {
  :approved        => "Open for riders!"
  :needs_shine     => "Not shiny enough"
  :too_slick       => "Too slick"
  :out_of_whistles => "That was the last whistle"
  :out_of_polish   => "Out of polish"
}

pub table explanation(verdict: Verdict, is_night: Bool) -> Str {
  :approved        | _     => "Every dummy got down safely, and under the limit."
  :needs_shine     | _     => "Add polish on the way up to where they stuck, and try them again."
  :too_slick       | false => "Polish doesn't come off. Start over with less, and keep the dips dull."
  :too_slick       | true  => "Polish doesn't come off. Start over with less."
  :out_of_whistles | _     => "Someone's still stuck. Start over with a bare slide."
  :out_of_polish   | _     => "Someone's still stuck, and the tin's empty. Start over with a full one."
}
