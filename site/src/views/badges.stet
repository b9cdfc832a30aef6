// Small pictures that go with the words on the cards.
import icons { Icon }
import ../paint/dummy { cloth_color }
import ../rules/ride { Trousers }

pub view StarRow(stars: Int) {
  <span class="stars" role="img" aria-label={stars.with_noun("star", "stars")}>
    for star in 1..=3 {
      <span class.is-earned={star <= stars}><Icon name={icons.star}/></span>
    }
  </span>
}

pub view Moon() {
  <span class="moon" role="img" aria-label="Moon, for par at night"><Icon name={icons.moon}/></span>
}

pub view Swatch(trousers: Trousers) {
  <span class="swatch">
    <svg viewBox="0 0 12 14" width="15" aria-hidden="true" fill={cloth_color(trousers)}>
      if trousers == :trunks {
        <path d="M2 3h8l1.5 7h-4.5l-1-3-1 3h-4.5z"/>
      } else {
        <path d="M2 0h8l1.5 14h-4l-1.5-9-1.5 9h-4z"/>
      }
    </svg>
    {trousers.label}
  </span>
}
