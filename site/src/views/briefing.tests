import test_tabs { BrowserTab, css, role }
import ../page_helpers {
  two_slides_save, gauge, load_save, moons_on_tabs, open_game, outcomes, pick, stars_on_tabs,
  whistle_and_skip,
}

with test_tabs

test "picking a slide shows its orders, and starts that slide" {
  tab = open_game()
  expect tab.texts(css(".terms")) == ["60 seconds · arrive below 18 km/h"]
  tab.click(css("[role=tab]:nth-child(4)"))
  expect tab.texts(css("h2")) == ["The Sea Serpent"]
  expect tab.texts(css(".terms")) == ["65 seconds · arrive below 23 km/h"]
  expect tab.texts(css(".swatch")) == ["Tracksuit", "Denim", "Damp trunks"]
  tab.click("Start the shift")
  expect gauge(tab, "clock") == "1:05"
  whistle_and_skip(tab)
  expect outcomes(tab) == ["Arrived at 13.3 km/h", "Stuck on hump 3", "Stuck on hump 1"]
  tab.click("All slides")
  expect stars_on_tabs(tab) == [0, 0, 0, 0, 0, 0]
}

test "every slide's orders give its own time, marked speed and dummies" {
  tab = open_game()
  for name in JobName.all {
    pick(tab, name)
    expect tab.texts(css(".terms"))
      == ["{name.seconds} seconds · arrive below {name.speed_limit} km/h"]
    expect tab.texts(css(".swatch")) == Job(name).dummies.map(trousers => Text(trousers.label))
  }
}

test "the six clocks start at 60, 45, 50, 65, 65 and 80 seconds" {
  tab = open_game()
  var clocks = List<Text>()
  for name in JobName.all {
    pick(tab, name)
    tab.click("Start the shift")
    clocks.push(gauge(tab, "clock"))
    tab.click("Pause")
    tab.click("All slides")
  }

  expect clocks == ["1:00", "0:45", "0:50", "1:05", "1:05", "1:20"]
}

test "once every slide has been passed, the page opens on the last" {
  tab = open_game()
  best = JobName.all.map(name => `["` + name.name + `",1]`).join(",")
  tab.store(:local, "progress", `{"best":[` + best + "]}")
  tab.reload()
  expect tab.texts(css("h2")) == ["The Leviathan"] and stars_on_tabs(tab) == [1, 1, 1, 1, 1, 1]
}

// Each slide's night terms, or "" if it isn't offered at night.
fn nights_offered(tab: BrowserTab) -> List<Text> {
  JobName.all.map(name => {
    pick(tab, name)
    terms = tab.texts(css(".night-terms")).join("")
    expect tab.is_visible("Night shift") == (terms != "")
    terms
  })
}

test "a night is offered just on the slides that have a star" {
  tab = open_game()
  expect nights_offered(tab) == ["", "", "", "", "", ""]
  load_save(tab, two_slides_save)
  expect stars_on_tabs(tab) == [3, 1, 0, 0, 0, 0] and moons_on_tabs(tab) == []
  expect nights_offered(tab) == [
    "At night: 8 coats in the tin · par 4",
    "At night: 14 coats in the tin · par 10",
    "",
    "",
    "",
    "",
  ]
}

test "a slide that offers a night can still be played by day, with no tin" {
  tab = open_game()
  load_save(tab, two_slides_save)
  pick(tab, :camel)
  tab.click("Night shift")
  expect gauge(tab, "tin") == "14" and gauge(tab, "clock") == "0:45"
  tab.click("Pause")
  tab.click("All slides")
  tab.click("Start the shift")
  expect gauge(tab, "tin") == "" and gauge(tab, "clock") == "0:45"
  tab.click("Pause")
  tab.click("Start over")
  expect gauge(tab, "tin") == ""
}

test "the orders show a record, and a tab has a moon for one at or below par" {
  tab = open_game()
  load_save(
    tab,
    `{"best":[["tiddler",3],["camel",1],["kraken",2]],"records":[["tiddler",5],["camel",10],["kraken",13]]}`,
  )
  expect moons_on_tabs(tab) == [2, 5] and stars_on_tabs(tab) == [3, 1, 0, 0, 2, 0]
  expect nights_offered(tab).filter(terms => terms != "") == [
    "At night: 8 coats in the tin · par 4 · record 5",
    "At night: 14 coats in the tin · par 10 · record 10",
    "At night: 20 coats in the tin · par 14 · record 13",
  ]

  expect [1, 2].map(n => tab.name_of(css("[role=tab]:nth-child({n})")))
    == ["The Tiddler 3 stars", "The Camel 1 star Moon, for par at night"]
}
