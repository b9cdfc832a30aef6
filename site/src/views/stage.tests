import test_tabs { BrowserTab, css, wait }
import ../page_helpers { open_on_phone }
import ../paint/dummy { cloth_color }
import ../paint/pixels { hex_at }

with test_tabs

// Searches a band of the picture to the left of the card, without asking the camera where to look.
fn shows_beside_the_card(tab: BrowserTab, color: Str, top: Int, bottom: Int) -> Bool {
  columns = tab.bounding_box(css(".sheet")).x.to_int_clamped(0, 1000) / 4
  for column in reverse 0..columns {
    for y in top..bottom by 4 {
      if hex_at(tab, "The slide", F64(column * 4), F64(y)) == color { return true }
    }
  }

  false
}

test "on a phone, the leading dummy rides where the card doesn't hide it" {
  set_time_limit(120s)
  tab = open_on_phone(667, 320)
  tab.tap("Start the shift")
  tab.tap("Whistle")
  wait(3s)
  expect shows_beside_the_card(tab, cloth_color(:denim), 120, 240)
}

test "on a phone, the first screen shows the slide as far as its green mat" {
  set_time_limit(120s)
  tab = open_on_phone(667, 320)
  wait(2s)
  expect shows_beside_the_card(tab, "#39b3a3", 220, 300)
}
