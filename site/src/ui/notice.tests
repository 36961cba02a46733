import test_tabs { BrowserTab, css, open_tab, role, wait }
import ../testing/driving { open_saved }
import ../testing/old_saves { old_lagoon }
import ../testing/reading { plate_features }

with test_tabs

const warning = "Your saved guide couldn't be read, and has been set aside. This is a fresh one."

test "she's told when the guide with her locked bird can't be read" {
  tab = open_tab("/")
  tab.click("Lock no. 1")
  tab.store(:local, "guide", "not a guide")
  tab.reload()
  expect tab.count(css(".locked")) == 0 and tab.is_visible(warning)
  expect tab.has_text(role(:alert), warning)
}

// Her guide shows just when the notice doesn't, and a text that she's told of is never lost.
fn expect_opened_or_reported(text: Str) {
  tab = open_saved(text)
  is_opened = tab.value("Water") == "4"
  expect tab.is_visible(warning) == not is_opened
  tab.click("Prairie")
  expect not tab.is_visible(warning)
  expect is_opened or tab.stored(:local, "guide.unread") == text
}

test "whatever is cut from a saved guide, it opens or she's told" {
  set_time_limit(3m)
  (from, length) = (each(0..4) * old_lagoon.size / 4, each(1, 200))
  expect_opened_or_reported(old_lagoon[..from] + old_lagoon[from + length..])
}

test "so it is with one that's whole, empty or against the rules" {
  expect_opened_or_reported(
    each(
      "{old_lagoon}",
      "",
      "null",
      old_lagoon.replace(`"number":2`, `"number":1`),
      old_lagoon.replace(`"grass":1`, `"grass":5`),
      old_lagoon.replace("dagger", "cutlass"),
    )
  )
}

test "a first visit has no notice" { expect not open_tab("/").is_visible(warning) }

test "the notice stays until the guide changes, and is then gone for good" {
  opening = plate_features(open_tab("/", browser: "another"))
  tab = open_saved("not a guide")
  expect plate_features(tab) == opening
  for step in ["Marsh", "Save picture", "Identify", "Yes"] { tab.click(step) }
  wait(24h)
  expect tab.is_visible(warning)
  tab.reload()
  expect tab.is_visible(warning)

  for step in ["Prairie", "Undo"] {
    tab.click(step)
    expect not tab.is_visible(warning)
  }

  tab.reload()
  expect not tab.is_visible(warning) and tab.stored(:local, "guide.unread") == "not a guide"
}

test "dismissing it does that too, in every tab" {
  (tab, other) = (open_saved("not a guide"), open_tab("/"))
  expect other.is_visible(warning)
  tab.click("Dismiss")
  expect not tab.is_visible(warning) and not other.is_visible(warning) and tab.is_disabled("Undo")
  tab.reload()
  expect not tab.is_visible(warning) and tab.stored(:local, "guide.unread") == "not a guide"
}

test "dismissing it doesn't erase a save that the tab slept through" {
  tab = open_saved("not a guide")
  tab.store(:local, "guide", old_lagoon, is_heard: false)
  tab.click("Dismiss")
  tab.reload()
  expect tab.value("Water") == "4"
}

test "when nothing can be saved, it still goes, and the old text stays where it was" {
  tab = open_saved("not a guide")
  tab.set_storage_full(true)
  tab.click(each("Dismiss", "Prairie"))
  expect not tab.is_visible(warning) and tab.stored(:local, "guide") == "not a guide"
}

test "a tab that still has her guide doesn't call it a fresh one" {
  tab = open_tab("/")
  tab.click("Lock no. 1")
  tab.store(:local, "guide", "not a guide", is_heard: each(true, false))
  expect not tab.is_visible(warning)
  tab.click("Lock no. 2")
  tab.reload()
  expect tab.count(css(".locked")) == 2
}

test "the notice is in view and clear of the controls, but isn't printed" {
  set_time_limit(2m)
  tab = open_saved("not a guide")
  for (width, height) in [(320, 568), (640, 360), (1280, 800)] {
    tab.resize(width, height)
    notice = tab.bounding_box(css(".toast"))
    expect 0.0 <= notice.x and notice.x + notice.width <= F64(width)
    expect 0.0 <= notice.y and notice.y + notice.height <= F64(height)
    expect not notice.overlaps(tab.bounding_box(css(".tray")))
  }

  tab.set_printing(true)
  expect not tab.is_visible(warning)
}
