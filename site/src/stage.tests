import test_tabs { BrowserTab, TestColor, wait }
import ./playing { color, draw, gullet, is_water, open_game, sapphire }
import ./rules/fixtures { at }
import ./shapes/streams { meander }

with test_tabs

fn channel_color(tab: BrowserTab, column: Int, row: Int) -> TestColor {
  place = meander(at(column, row))
  color(tab, (place.x, place.y))
}

test "a groove takes away a pond's red dots, and then fills with a river" {
  set_time_limit(120s)
  tab = open_game()
  warning = channel_color(tab, 30, 14)
  expect warning.r > warning.b + 100

  draw(tab, [sapphire, gullet])
  expect channel_color(tab, 30, 14).a == 0
  safe = channel_color(tab, 42, 12)
  expect safe.b > safe.r + 80 and safe.g < 130

  // The blue dots go once the groove has carried 1,000 liters.
  tab.click("Start the thaw")
  wait(8s)
  river = channel_color(tab, 42, 12)
  expect is_water(river) and river.b > 170
}
