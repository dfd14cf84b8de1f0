import random
import test_tabs { BrowserTab, css, open_tab, role }
import unicode
import ./acting { open_film }
import ./helpers { named_film }
import ./plan { Plan }
import ./reading { day_order, listed_rules }

with test_tabs

const pick_or_clear = "Pick the day from the list in “Shoot after”, or clear the field."

// Renames Kitchen, types a day without picking it, and expects that Save is refused.
fn open_refused_form() -> BrowserTab {
  tab = open_tab("/")
  tab.click("Edit Kitchen")
  tab.type("Name", "Galley")
  tab.type("Shoot after", "Harbor")
  tab.click("Save")
  expect tab.is_visible(pick_or_clear)
  expect (tab.value("Name"), tab.value("Shoot after")) == ("Galley", "Harbor")
  expect day_order(tab).starts_with("Harbor Kitchen") and listed_rules(tab) == []
  tab
}

test "a day that's typed but not picked stops Save, until it's picked" {
  tab = open_refused_form()
  tab.click(css("#shoot-after"))
  tab.click(role(:option, "Harbor, Mon Mar 1"))
  tab.click("Save")
  expect listed_rules(tab) == ["Galley is shot after Harbor"]
}

test "a day that's typed but not picked stops Save, until the field is cleared" {
  tab = open_refused_form()
  tab.type("Shoot after", "")
  tab.click("Save")
  expect day_order(tab).starts_with("Harbor Galley") and listed_rules(tab) == []
}

const entries: List<Text> = ["Park", "Park, Mon Mar 1", "P", " Zoo", " \u{a0} ", ""]

type Step = type_in | paste | pick | unpick | backspace | escape | move_on
type Sending = by_mouse | by_touch | by_enter

fn take_step(tab: BrowserTab, step: Step, entry: Str) {
  (field, chip) = (css("#shoot-after"), css(":nth-child(1 of .chip) .chip-remove"))
  is_listing = tab.attribute(field, "aria-expanded") == "true"
  match step {
    :type_in => tab.type(field, entry)
    :paste => tab.paste(field, entry)
    :pick => if is_listing and tab.count(css("[aria-selected=true]")) > 0 { tab.press("enter") }
    :unpick => if tab.count(chip) > 0 { tab.press_in(chip, "enter") }
    :backspace => tab.press_in(field, "backspace")
    :escape => if is_listing { tab.press("escape") }
    :move_on => tab.press_in(field, "tab")
  }
}

test "however the field got its text, Save is refused just while that's more than spaces" {
  set_time_limit(2m)
  (sending, seed) = (each(Sending.all), each(0..12))
  var rng = random.new(3 * seed + Int(sending))
  tab = open_film(named_film(["Park", "Park", "Shop"], [1, 2, 3]))
  tab.click(if seed % 2 == 0 { "Add day" } else { "Edit Shop" })
  tab.type("Name", "Yard")
  for _ in 0..2 {
    take_step(tab, :type_in, entries[rng.below(entries.size)])
    for _ in 0..2 {
      take_step(tab, Step.all[rng.below(Step.all.size)], entries[rng.below(entries.size)])
    }
  }

  (typed, picks) = (tab.value(css("#shoot-after")), tab.count(css(".chip")))
  match sending {
    :by_mouse => tab.click("Save")
    :by_touch => tab.tap("Save")
    :by_enter => tab.press_in("Name", "enter")
  }

  if unicode.trim(typed).is_empty() {
    expect day_order(tab).ends_with("Yard") and listed_rules(tab).size == picks
  } else {
    expect tab.is_visible(pick_or_clear) and tab.is_disabled("Undo")
    expect (tab.value("Name"), tab.value(css("#shoot-after"))) == ("Yard", typed)
    expect tab.count(css(".chip")) == picks
  }
}

// The fields that are typed in are read off the screen, so one that's added later is tried too.
fn typed_fields(tab: BrowserTab) -> List<Text> {
  labels = tab.screen().split('<').list()[1..].map(field => "{field.cut(':').0}")
  labels.filter(label => label is not "Setting" | "Currency" | "Unpaid release")
}

test "what's typed in any field of any form is saved, or else the form says that it isn't" {
  set_time_limit(2m)
  var film = named_film(["Park", "Shop"], [1, 2])
  film.cast[0].release = :calendar_days(10)
  (plan, clicks) = each(
    (film, "Edit Actor 0"),
    (film, "Edit Shop > Add closed dates"),
    (film, "Film > Title and dates…"),
    (Plan { ..film, dates: [], days: [] }, "Film > Title and dates…"),
  )

  tab = open_film(plan)
  for label in clicks.split_text(" > ") { tab.click(label) }
  field = each(typed_fields(tab))
  entry = if tab.attribute(field, "type") == "date" { "2027-04-05" } else { each("Harbor", "73") }
  tab.type(field, entry)
  is_warned = tab.screen().contains("isn't kept")
  tab.click("Save")
  if tab.count(css("dialog")) > 0 {
    expect tab.value(field) == entry and tab.count(css("dialog :is(.alert, input:invalid)")) > 0
  } else {
    saved = tab.stored(:unsent, "film") else panic("the film was stored")
    expect is_warned or saved.contains(entry)
  }
}
