// The whole page, at its busiest and under random use.
import test_tabs
import ./greetings { busiest, busiest_show, saying, telling }
import ./tabs { address_of, caption, look_up_at, open, skip }

with test_tabs

test "the busiest greeting that there can be is planned and flown" {
  set_time_limit(2m)
  tab = look_up_at(busiest())
  skip(tab)
  expect caption(tab) == "All lined up"
}

test "the busiest show that there can be is planned and flown" {
  set_time_limit(2m)
  tab = look_up_at(busiest_show())
  for scene in 1..=4 {
    skip(tab)
    expect caption(tab) == "Scene {scene} of 4 · All lined up"
  }
}

test "nothing that someone might click or type breaks the page" {
  set_time_limit(2m)
  tab = open(each("/", address_of(saying("Hi")), address_of(telling(["I", "", "T"]))))
  tab.run_random_steps(60)
}
