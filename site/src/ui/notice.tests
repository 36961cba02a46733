import test_tabs { BrowserTab, css, open_tab }
import ../old_lagoon { old_lagoon, open_saved }

with test_tabs

const warning = "Your saved guide couldn't be read, and has been set aside. This is a fresh one."

test "she's told when the guide with her locked bird can't be read" {
  tab = open_tab("/")
  tab.click("Lock no. 1")
  tab.store(:local, "guide", "not a guide")
  tab.reload()
  expect tab.count(css(".locked")) == 0 and tab.is_visible(warning)
}

// Her guide shows just when the notice doesn't, and a text that she's told of is never lost.
fn expect_opened_or_reported(text: Str) {
  tab = open_saved(text)
  is_opened = tab.value("Water") == "4"
  expect tab.is_visible(warning) == not is_opened
  tab.click("Prairie")
  expect not tab.is_visible(warning)
  expect is_opened or tab.stored(:local, "guide.unread") == text
}

test "whatever is cut from a saved guide, it opens or she's told" (at: u16, length: u8) {
  set_time_limit(3m)
  from = Int(at) % (old_lagoon.size - 255)
  expect_opened_or_reported(old_lagoon[..from] + old_lagoon[from + length..])
}

test "so it is with one that's whole, empty or against the rules" {
  expect_opened_or_reported(
    each(
      "{old_lagoon}",
      "",
      "null",
      old_lagoon.replace(`"number":2`, `"number":1`),
      old_lagoon.replace(`"grass":1`, `"grass":5`),
      old_lagoon.replace("dagger", "cutlass"),
    )
  )
}
