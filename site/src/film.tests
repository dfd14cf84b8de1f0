import json
import test_tabs { BrowserTab, css, open_blank_tab, open_tab }
import ./acting {
  carry, cell, choose, open_film, open_text, run_search, save_unheard, set_date, stored_text,
}
import ./helpers { plan_of }
import ./reading { row }

with test_tabs

// Each day that's in the browser's storage, as its name, its date in March and its cast.
fn saved_days(tab: BrowserTab) -> Text {
  text = tab.stored(:unsent, "film") else panic("nothing has been saved")
  saved = (json.try_decode<Schedule>(text) else panic("what's saved can't be read")).plan
  List
    .filled_by(saved.days.size, slot => {
      day = saved.days[slot]
      "{day.name}@{saved.dates[slot].day}:{day.cast.map(id => "{id}").join("")}"
    })
    .join(" ")
}

test "the film is still there after a reload" {
  tab = open_film(plan_of(["W.."]))
  tab.click(cell(0, 2))
  tab.reload()
  expect row(tab, 0) == "SW H WF"
}

test "every way of moving days is saved, and Undo and Redo retrace them all" {
  var film = plan_of(["W.W.", "WW..", "W..W"], pinned: [0])
  film.cast[1].day_rate = 200
  film.cast[2].day_rate = 350
  tab = open_film(film)
  var steps: List<Text> = [saved_days(tab)]
  carry(tab, "1", 3)
  tab.pointer_up()
  steps.push(saved_days(tab))
  set_date(tab, "2", "2027-03-09")
  steps.push(saved_days(tab))
  set_date(tab, "3", "2027-03-09")
  steps.push(saved_days(tab))
  choose(tab, "Title and dates…")
  tab.click("Tue")
  tab.click("Fri")
  tab.click("Save")
  steps.push(saved_days(tab))
  tab.click("Unavailable")
  tab.click(cell(1, 2))
  tab.click("Move the days")
  steps.push(saved_days(tab))
  run_search(tab)
  tab.click("Keep this order")
  steps.push(saved_days(tab))
  expect steps == [
    "0@1:012 1@2:1 2@3:0 3@4:2",
    "0@1:012 2@2:0 3@3:2 1@4:1",
    "0@1:012 3@3:2 1@4:1 2@9:0",
    "0@1:012 2@3:0 1@4:1 3@9:2",
    "0@1:012 2@3:0 1@4:1 3@8:2",
    "0@1:012 1@3:1 2@4:0 3@8:2",
    "0@1:012 3@3:2 2@4:0 1@8:1",
  ]

  for step in reverse steps[..steps.size - 1] {
    tab.click("Undo")
    expect saved_days(tab) == step
  }

  for step in steps[1..] {
    tab.click("Redo")
    expect saved_days(tab) == step
  }
}

test "a tab that missed another's save doesn't write over it" {
  tab = open_film(plan_of(["W...."]))
  save_unheard(tab, plan_of(["W...W"]))
  tab.click(cell(0, 1))
  expect row(tab, 0) == "SW H H H WF"
  expect tab.is_visible("Another tab had changed the film. It's up to date now, so try that again.")
  tab.click(cell(0, 1))
  tab.reload()
  expect row(tab, 0) == "SW W H H WF"
}

type Way = stroke | pin | form | slip | proposal | making_room | other_film | undo | redo

fn change_by(tab: BrowserTab, way: Way, meanwhile: fn()) {
  last_click: Text = match way {
    :stroke => cell(0, 1)
    :pin => "Pin 1"
    :form => {
      tab.click("Edit 1")
      "Remove this day"
    }
    :slip => {
      tab.click("Edit 4")
      "Lose this date"
    }
    :proposal => {
      run_search(tab)
      "Keep this order"
    }
    :making_room => {
      tab.click(cell(0, 3))
      "Move the days"
    }
    :other_film => {
      choose(tab, "Open the example")
      "Open it"
    }
    :undo => "Undo"
    :redo => "Redo"
  }

  meanwhile()
  tab.click(last_click)
}

test "no way of changing the film erases a save that the tab hasn't seen" {
  set_time_limit(3m)
  for way in Way.all {
    tab = open_film(plan_of(["W.WU."]))
    for step in ["Pin 0", "Pin 4", "Undo"] { tab.click(step) }
    change_by(tab, way, () => save_unheard(tab, plan_of(["WW"])))
    expect "{way.name} {saved_days(tab)}" == "{way.name} 0@1:0 1@2:0"
    expect row(tab, 0) == "SW WF" and tab.is_disabled("Undo") and tab.is_disabled("Redo")
    tab.close()
  }
}

test "painting goes on when the browser can't save" {
  tab = open_film(plan_of(["W.."]))
  tab.set_storage_full(true)
  tab.click(cell(0, 2))
  expect row(tab, 0) == "SW H WF"
  tab.click(cell(0, 1))
  expect row(tab, 0) == "SW W WF"
}

test "while the film isn't saved, the page says so and offers a file" {
  tab = open_film(plan_of(["W..."]))
  tab.set_storage_full(true)
  tab.click(cell(0, 1))
  expect tab.is_visible(css("#unsaved"))
  tab.set_storage_full(false)
  tab.click(cell(0, 2))
  expect not tab.is_visible(css("#unsaved"))
  tab.reload()
  expect row(tab, 0) == "SW W WF ." and tab.browser_messages().is_empty()

  tab.set_storage_full(true)
  tab.click(cell(0, 3))
  tab.click("Save it to a file")
  expect tab.downloads()[0].text() == json.encode(plan_of(["WWWW"]))
}

test "a reload asks first if it would lose changes that the browser couldn't save" {
  tab = open_film(plan_of(["W.."]))
  tab.set_storage_full(true)
  tab.click(cell(0, 2))
  tab.reload()
  expect tab.browser_messages() == ["Leave site?"]
}

// A test can't kill the browser, so this only checks where the film goes.
test "a change is saved in the area that outlasts a crash" {
  tab = open_film(plan_of(["W.."]))
  tab.click(cell(0, 2))
  expect tab.stored(:unsent, "film") == stored_text(plan_of(["W.W"]))
}

fn open_earlier(text: Str) -> BrowserTab {
  tab = open_blank_tab()
  tab.store(:local, "film", text)
  tab.visit("/")
  tab
}

test "a film that an earlier version saved is opened, and can be changed" {
  tab = open_earlier(stored_text(plan_of(["W.."])))
  expect row(tab, 0) == "SWF . ."
  tab.click(cell(0, 2))
  expect tab.is_enabled("Undo")
  tab.reload()
  expect row(tab, 0) == "SW H WF"
}

test "the page says when an earlier version's film can't be read, until there's a newer one" {
  tab = open_earlier("nonsense")
  expect tab.is_visible(css("#unreadable"))
  tab.click(cell(0, 2))
  expect not tab.is_visible(css("#unreadable"))
}

test "the page says when what was saved can't be read" {
  tab = open_tab("/")
  tab.store(:unsent, "film", "nonsense")
  tab.reload()
  expect tab.is_visible("The film that was saved here can't be read, so this is the example.")
  tab.click(cell(0, 2))
  expect row(tab, 0).starts_with("SW W W") and tab.stored(:unsent, "film.unread") == "nonsense"
}

test "a stored film that can't be read can be downloaded" {
  tab = open_tab("/")
  tab.store(:unsent, "film", "nonsense")
  tab.reload()
  expect tab.is_visible(css("#unreadable"))
  tab.click("Download it")
  expect tab.downloads().map(file => file.text()) == ["nonsense"]
}

// Where the text that can't be read is, and what the other place has.
type Damage = alone | over_earlier_film | over_earlier_damage | earlier_alone

test "whichever stored film the page warns of, and whatever is wrong with it, it's given back" {
  set_time_limit(3m)
  sound = stored_text(plan_of(["WU"]))
  with_clash = sound.replace(`"cast":[]`, `"cast":[0]`)
  for damage in Damage.all {
    tab = open_tab("/", browser: damage.name)
    if damage == :over_earlier_film { tab.store(:local, "film", sound) }
    if damage == :over_earlier_damage { tab.store(:local, "film", "older nonsense") }
    for text in ["", sound[..40], with_clash, "\u{feff} Zoë 🎬\r\n\t\n"] {
      tab.store(if damage == :earlier_alone { :local } else { :unsent }, "film", text)
      tab.reload()
      tab.click("Download it")
      expect (damage, tab.downloads().last()?.body) == (damage, some(concat([text])))
    }
  }
}

test "a download that's been repaired can be opened" {
  tab = open_tab("/")
  tab.store(:unsent, "film", stored_text(plan_of(["W.W"])) + "junk")
  tab.reload()
  tab.click("Download it")
  open_text(tab, tab.downloads()[0].text().replace("junk", ""))
  expect row(tab, 0) == "SW H WF" and not tab.is_visible("Download it")
}
