import test_tabs { BrowserTab, TestColor, wait }
import ./playing {
  around, color, colors_on, draw, effort, gullet, ice, is_water, open_game, sapphire, spots_where,
  start_fast,
}
import ./rules/fixtures { at }
import ./rules/grid { Spot }
import ./rules/landscape
import ./rules/summer { Summer }
import ./rules/survey
import ./shapes/streams { meander }

with test_tabs

fn channel_color(tab: BrowserTab, column: Int, row: Int) -> TestColor {
  place = meander(at(column, row))
  color(tab, (place.x, place.y))
}

test "a groove takes away a pond's red dots, and then fills with a river" {
  set_time_limit(120s)
  tab = open_game()
  warning = channel_color(tab, 30, 14)
  expect warning.r > warning.b + 100

  draw(tab, [sapphire, gullet])
  expect channel_color(tab, 30, 14).a == 0
  safe = channel_color(tab, 42, 12)
  expect safe.b > safe.r + 80 and safe.g < 130

  // The blue dots go once the groove has carried 1,000 liters.
  tab.click("Start the thaw")
  wait(8s)
  river = channel_color(tab, 42, 12)
  expect is_water(river) and river.b > 170
}

// The colors where a channel would cross each of these squares.
fn colors_at(tab: BrowserTab, spots: [Spot]) -> List<TestColor> {
  colors_on(tab, ice(), spots.map(spot => (meander(spot).x, meander(spot).y)))
}

// How many of these are plain water. Any other has to be a glint, which is white over water.
fn count_water(colors: [TestColor]) -> Int {
  expect colors.all(seen => is_water(seen) or (seen.a == 255 and seen.b > 220 and seen.r > 60))
  colors.count(is_water)
}

fn is_near_landmark(spot: Spot, summer: Summer) -> Bool {
  summer.stations.any(station => grid.steps_between(station.spot, spot) <= 3)
    or summer.glacier.shafts.any(shaft => grid.steps_between(shaft.spot, spot) <= 2)
}

test "every course that threatens the camp is dotted in red, from its pond's shore onward" {
  set_time_limit(120s)
  tab = open_game()
  wait(500ms)
  summer = Summer(landscape.generate(1))
  courses = survey.pond_courses(summer)
  expect courses.all(course => course.mouth is :station(_))
  dotted = courses
    .flat_map(course => course.path)
    .filter(spot => summer.glacier.cells[spot].water == 0 and not is_near_landmark(spot, summer))
  expect dotted.size > 50 and colors_at(tab, dotted).all(seen => seen.r > seen.b + 100)
}

test "the picture has water in the ponds and along the rivers, and none on the dry ice" {
  set_time_limit(5m)
  tab = open_game()
  draw(tab, [sapphire, gullet])
  draw(tab, [(73.5, 30.5), (54.5, 37.5)])
  start_fast(tab)
  wait(5s)
  tab.click("Pause")
  wait(500ms)
  expect tab.is_visible("Day 1, 16:00")

  var summer = Summer(landscape.generate(1))
  _ = summer.work_along(:scrape, at(32, 6), at(47, 15))
  _ = summer.work_along(:scrape, at(73, 30), at(54, 37))
  for _ in 0..690 { summer.advance() }
  earlier = copy summer.glacier.cells
  for _ in 0..30 { summer.advance() }
  cells = summer.glacier.cells

  // The courses' dots and the landmarks are painted over the water.
  courses = survey.pond_courses(summer)
  dotted = courses.filter(course => course.mouth is :station(_)).flat_map(course => course.path)
  in_view = spots_where(spot => not dotted.has(spot) and not is_near_landmark(spot, summer))

  ponds = in_view.filter(spot => around(spot, near => cells[near].water >= 10))
  expect ponds.size > 70 and count_water(colors_at(tab, ponds)) >= ponds.size - 3
  shallow = colors_at(tab, ponds.filter(spot => cells[spot].water < 110)).filter(is_water)
  deep = colors_at(tab, ponds.filter(spot => cells[spot].water > 220)).filter(is_water)
  expect deep.size > 10 and shallow.size > 5
  expect deep.all(dark => shallow.all(pale => dark.g < pale.g))

  rivers = in_view.filter(
    spot => cells[spot].water < 10 and cells[spot].carried - earlier[spot].carried >= 90
  )
  expect rivers.size > 15 and count_water(colors_at(tab, rivers)) >= rivers.size * 2 / 3

  // Asking for a color is slow, so this looks at every seventh dry square, in slanting rows.
  worked = summer.work_log.map(entry => entry.to) + courses.flat_map(course => course.path)
  dry = in_view.filter(
    spot => (spot + 3 * grid.row_of(spot)) % 7 == 0
      and around(
        spot,
        near => cells[near].water < 5 and cells[near].carried < 60 and not worked.has(near),
      )
  )
  expect dry.size > 400 and colors_at(tab, dry).all(seen => seen.a == 0)
}

test "the ice keeps the keyboard, its line and its picture through a change of size" {
  set_time_limit(120s)
  tab = open_game()
  for _ in 0..10 { tab.press_in(ice(), "right") }
  tab.press("shift+right")
  for index, (width, height) in [(1000, 600), (360, 740), (1900, 1200)] {
    tab.resize(width, height)
    expect is_water(color(tab, sapphire))
    expect tab.is_focused(ice())
    tab.press("shift+right")
    expect effort(tab) == "{77 - index} m"
  }
}
