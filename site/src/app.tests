// The whole page: README.md's example, the busiest greetings, and random use.
import test_tabs { wait }
import ./greetings { busiest, busiest_show, saying, telling }
import ./tabs { address_of, caption, figures, look_up_at, open, skip, sky_says }

with test_tabs

test "the example in README.md runs as shown" {
  set_time_limit(2m)
  tab = open("/")
  tab.type("Message", "Hi Jo")
  expect figures(tab) == ["6", "0:14", "52 m", "0:34"]
  tab.click("Quick")
  expect figures(tab) == ["6", "0:04", "52 m", "0:24"]
  tab.click("Fly it")
  wait(5500ms)
  expect caption(tab) == "All lined up"
  tab.click("Send it")
  tab.type("Who's it from?", "Al")
  tab.click("Copy link")
  tab.visit("/#{tab.copied()?.cut('#').1 else ""}")
  expect tab.is_visible("Al sent you a little plane")
  tab.click("Look up")
  wait(5500ms)
  expect sky_says(tab) == "Written in the sky: HI JO" and tab.is_visible("from Al")
}

test "the busiest greeting that there can be is planned and flown" {
  set_time_limit(2m)
  tab = look_up_at(busiest())
  skip(tab)
  expect caption(tab) == "All lined up"
}

test "the busiest show that there can be is planned and flown" {
  set_time_limit(2m)
  tab = look_up_at(busiest_show())
  for scene in 1..=4 {
    skip(tab)
    expect caption(tab) == "Scene {scene} of 4 · All lined up"
  }
}

test "nothing that someone might click or type breaks the page" {
  set_time_limit(2m)
  tab = open(each("/", address_of(saying("Hi")), address_of(telling(["I", "", "T"]))))
  tab.run_random_steps(60)
}
