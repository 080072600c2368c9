import test_tabs { wait }
import ./playing { color, draw, effort, is_water, open_game, sapphire, wait_for_outlook }

with test_tabs

test "each glacier has its own ponds and its own address" {
  set_time_limit(120s)
  tab = open_game()
  expect tab.is_disabled("Previous glacier") and is_water(color(tab, sapphire))
  tab.click("Next glacier")
  expect not is_water(color(tab, sapphire)) and is_water(color(tab, (66.5, 41.5)))
  expect tab.address() == "/?glacier=2"
  tab.reload()
  expect tab.is_visible("Glacier 2")
}

test "the last glacier is 9999" {
  set_time_limit(120s)
  tab = open_game("/?glacier=9999")
  expect tab.is_visible("Glacier 9999") and tab.is_disabled("Next glacier")
  tab.click("Previous glacier")
  expect tab.address() == "/?glacier=9998"
}

test "an address that names no glacier opens the first" {
  set_time_limit(120s)
  expect open_game("/?glacier={each("ice", "0", "10000", "9223372036854775807")}")
    .is_visible("Glacier 1")
}

test "starting over asks first, and then leaves nothing of the old summer" {
  set_time_limit(120s)
  tab = open_game("/?glacier=1")
  wait_for_outlook(tab)
  fresh = tab.screen()
  draw(tab, [sapphire, (47.5, 6.5)])
  tab.click("Start the thaw")
  wait(2s)
  tab.click("Start over")
  tab.click("Keep it")
  expect effort(tab) != "80 m" and color(tab, (42.5, 6.5)).a > 0
  tab.click("Start over")
  tab.click("Abandon it")
  expect color(tab, (42.5, 6.5)).a == 0
  expect tab.screen() == fresh
}

test "the browser asks before a reload, once there's a summer to lose" {
  set_time_limit(120s)
  tab = open_game()
  tab.reload()
  expect tab.browser_messages() == []
  if each(true, false) {
    draw(tab, [(40.5, 3.5)])
  } else {
    tab.click("Start the thaw")
    wait(1s)
  }

  tab.reload()
  expect tab.browser_messages() == ["Leave site?"]
}
