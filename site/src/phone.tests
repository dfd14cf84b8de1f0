import test_tabs { BrowserTab, css, open_tab }
import ./acting { cell, open_film }
import ./films { tangled_film }
import ./helpers { plan_on }

with test_tabs

const phone_width = 390

fn on_phone(tab: BrowserTab) -> BrowserTab {
  tab.resize(phone_width, 800)
  tab
}

// Whether there's such an element, and each is within the width of the one around it.
fn fits(tab: BrowserTab, target: Str, within: Str) -> Bool {
  (boxes, frame) = (tab.bounding_boxes(target), tab.bounding_box(within))
  not boxes.is_empty()
    and not tab.overflows_horizontally(target)
    and not tab.overflows_horizontally(within)
    and frame.x >= 0.0
    and frame.x + frame.width <= F64(phone_width)
    and boxes.all(box => frame.x <= box.x and box.x + box.width <= frame.x + frame.width)
}

test "the pay sheet shows hold pay and totals with no sideways scrolling" {
  tab = on_phone(open_tab("/"))
  expect tab.texts(css("#pay-sheet tbody td"))[..7]
    == ["June Okafor", "$1,200", "4", "10", "0", "$12,000", "$16,800"]
  expect fits(tab, css("#pay-sheet tbody td"), css("#pay-sheet"))
  expect not tab.overflows_horizontally(css("html"))
}

test "the pay sheet fits a phone with a long name and the highest rate" {
  var film = plan_on([1, 31], ["WW"], day_rate: 999_999.99)
  film.cast[0].name = "Maximiliana Featherstonehaugh-Cholmondeley of Auchtermuchty"
  tab = on_phone(open_film(film))
  expect tab.texts(css("#pay-sheet tbody td"))[5..] == ["$20,999,999.79", "$22,999,999.77"]
  expect fits(tab, css("#pay-sheet tbody td"), css("#pay-sheet"))
}

test "on a phone, the pay sheet has a card for everyone in a large cast" {
  tab = on_phone(open_film(tangled_film(6, 40, 1)))
  expect tab.count(css("#pay-sheet tbody b")) == 40
}

test "the terms under a name can be read to their end" {
  tab = on_phone(open_tab("/"))
  terms = css(".actor:nth-child(3) .who small")
  expect tab.texts(terms) == ["$1,200 · Release at 10 calendar days"]
  expect fits(tab, terms, css(".actor:nth-child(3) .who"))
  expect not tab.overflows_horizontally(css(".actor .who small"))
}

test "the longest terms make their row taller, and its cells still fill it" {
  var film = plan_on([1, 3], ["WW"], day_rate: 999_999.99)
  film.cast[0].hold_rate = 999_999.99
  film.cast[0].release = :shooting_days(999)
  tab = on_phone(open_film(film))
  expect fits(tab, css(".actor small"), css(".actor .who"))

  // A row's last pixel is its border.
  (line, terms) = (tab.bounding_box(css(".actor")), tab.bounding_box(css(".actor small")))
  expect line.height > 42.0 and terms.y + terms.height < line.y + line.height
  for target in [cell(0, 0), css(".dark-cell")] {
    expect tab.bounding_box(target).height == line.height - 1.0
  }
}

test "all of a day's buttons fit, and so does the notice of a lost date" {
  tab = on_phone(open_tab("/"))
  tab.click("Edit Inquest")
  expect tab.texts(css("dialog footer button"))
    == ["Remove this day", "Lose this date", "Cancel", "Save"]
  expect fits(tab, css("dialog footer button"), css("dialog"))
  tab.click("Lose this date")
  expect fits(tab, css("[data-kind=info]"), css("html"))
}
