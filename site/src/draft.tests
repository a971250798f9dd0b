// The draft that the browser keeps, and that other tabs may change.
import test_tabs { BrowserTab, css }
import ./drawing { Stroke }
import ./greeting { Greeting, Scene }
import ./greetings { saying, telling }
import ./tabs {
  draw, figures, has_smoke, listed, move_by_keys, open, open_empty, open_with_scenes, pace_of,
  pass_count, point_on_board, save_elsewhere, saved_draft,
}

with test_tabs

test "the draft is still there after a reload" {
  tab = open("/")
  tab.type("Message", "Hi")
  draw(tab, [(100.0, 100.0), (200.0, 100.0)])
  tab.type("Wind", "2")
  tab.click("Rose")
  before = figures(tab)
  tab.reload()
  expect tab.value("Message") == "Hi" and figures(tab) == before and before[0] == "5"
  expect has_smoke(tab, "Rose")
}

test "a draft from before there were scenes opens as one, with its words, drawing and colors" {
  tab = open("/")
  old_draft = `{"message":"Hi","sender":"Al","drawing":[{"x":5,"y":6,"nudges":"+Pj4"}],`
    + `"sky":"night","smoke":"gold","breeze":2,"limit":33}`
  tab.store(:local, "draft", old_draft)
  tab.reload()
  expect tab.value("Message") == "Hi" and pass_count(tab) == "5"
  tab.type("Wind", "1")
  drawing = [Stroke { x: 5, y: 6, nudges: [0xf8, 0xf8, 0xf8] }]
  expect saved_draft(tab) == Greeting {
    scenes: [Scene { message: "Hi", drawing, smoke: :gold }],
    sender: "Al",
    sky: :night,
    breeze: 1,
    limit: 33,
  }
}

test "a draft from before there were paces opens as Leisurely" {
  tab = open("/")
  tab.click("Quick")
  old_draft = `{"stet_version":2,"scenes":[{"message":"Hi Jo","drawing":[],"smoke":"gold"}],`
    + `"sender":"Al","sky":"sunset","breeze":-3,"limit":24}`
  tab.store(:local, "draft", old_draft)
  tab.reload()
  expect pace_of(tab) == "Leisurely" and figures(tab) == ["6", "0:14", "52 m", "0:34"]
}

test "an empty draft opens ready for writing" {
  tab = open_empty()
  tab.reload()
  expect tab.is_visible("Undo") and tab.is_disabled("Fly it")
}

// Another tab saved this. It differs in every way from the draft that the first tab is showing.
const newer_draft = Greeting {
  scenes: [Scene { message: "Newer", drawing: [Stroke { x: 900, y: 50 }], smoke: :gold }],
  sender: "Bo",
  sky: :day,
  breeze: 4,
  limit: 40,
  pace: :quick,
}

test "a tab that missed another's save doesn't erase it by changing the wind" {
  tab = open("/")
  save_elsewhere(tab, newer_draft, is_heard: false)
  tab.type("Wind", "2")
  expect saved_draft(tab) == Greeting { ..newer_draft, breeze: 2 }
}

test "another tab's save stops the author's flight, and drops a stroke in progress" {
  tab = open("/")
  expect tab.is_visible("Pause")
  save_elsewhere(tab, saying("I"))
  expect tab.is_visible("Undo") and not tab.is_visible("Pause")
  point_on_board(tab, 100.0, 100.0)
  tab.pointer_down()
  point_on_board(tab, 300.0, 100.0)
  save_elsewhere(tab, saying("T"), is_heard: each(true, false))
  tab.pointer_up()
  expect saved_draft(tab) == saying("T") and pass_count(tab) == "2"
}

type Action =
  | message
  | symbol
  | sender
  | sky
  | smoke
  | wind
  | limit
  | pace
  | same_pace
  | stroke
  | erase
  | add
  | undo
  | redo

fn perform(tab: BrowserTab, change: Action) {
  match change {
    :message => tab.type("Message", "Yo")
    :symbol => tab.click("Add a star")
    :sender => {
      tab.click("Send it")
      tab.type("Who's it from?", "Ana")
      tab.click("Close")
    }
    :sky => tab.click("Night")
    :smoke => tab.click("Rose")
    :wind => tab.type("Wind", "2")
    :limit => tab.type("Tightest turn", "30")
    :pace => tab.click("Brisk")
    // This looks chosen already, to a tab that missed the save.
    :same_pace => tab.click("Leisurely")
    :stroke => draw(tab, [(100.0, 500.0), (200.0, 500.0)])
    :erase => tab.click("Erase the drawing")
    :add => tab.click("Add a scene")
    // In a text field, these keys would be the browser's own.
    :undo => tab.press_in("Draw", "ctrl+z")
    :redo => tab.press_in("Draw", "ctrl+shift+z")
  }
}

// This leaves one stroke to undo, and one to redo.
fn open_with_history(browser: Str) -> BrowserTab {
  tab = open("/", browser: browser)
  tab.type("Message", "")
  for y in [100.0, 200.0] { draw(tab, [(100.0, y), (200.0, y)]) }
  tab.click("Undo")
  tab
}

test "any edit, and its Undo, ends the same whether or not the tab heard of another's save" {
  set_time_limit(2m)
  change = each(Action.all)
  (aware, unaware) = (open_with_history("laptop"), open_with_history("phone"))
  save_elsewhere(aware, newer_draft)
  save_elsewhere(unaware, newer_draft, is_heard: false)
  for step in [change, :undo] {
    for tab in [aware, unaware] { perform(tab, step) }
    expect saved_draft(unaware) == saved_draft(aware)
  }
}

test "a greeting can still be made if it can't be saved" {
  tab = open("/")
  tab.set_storage_full(true)
  tab.type("Message", "A much longer one")
  tab.type("Message", "Hi")
  expect pass_count(tab) == "4"
  for y in [100.0, 200.0] { draw(tab, [(100.0, y), (200.0, y)]) }
  tab.click("Undo")
  expect tab.value("Message") == "Hi" and pass_count(tab) == "5"
}

type SceneAction = message | smoke | stroke | add | remove | move

test "a scene's edit ends the same whether or not the tab heard that another left fewer or more" {
  set_time_limit(2m)
  change = each(SceneAction.all)
  newer = each(telling(["X"]), telling(["W", "X", "Y", "Z"]))
  (aware, unaware) = (
    open_with_scenes(["A", "B"], browser: "laptop"),
    open_with_scenes(["A", "B"], browser: "phone"),
  )
  save_elsewhere(aware, newer)
  save_elsewhere(unaware, newer, is_heard: false)
  for tab in [aware, unaware] {
    match change {
      // The field starts afresh once the tab learns that its scene has gone.
      :message => tab.type("Message", "Y")
      :smoke => tab.click("Rose")
      :stroke => draw(tab, [(100.0, 500.0), (200.0, 500.0)])
      :add => if tab.is_enabled("Add a scene") { tab.click("Add a scene") }
      :remove => {
        button = css(".storyboard > button:nth-of-type(2)")
        if tab.is_enabled(button) { tab.click(button) }
      }
      :move => {
        tab.focus(css(".sortable-row:first-child .sortable-handle"))
        move_by_keys(tab, 1)
      }
    }
  }

  expect saved_draft(unaware) == saved_draft(aware) and listed(unaware) == listed(aware)
}
