import test_tabs { BrowserTab, css, open_tab }

with test_tabs

const warning = "Your saved guide couldn't be read, and has been set aside. This is a fresh one."

test "she's told when the guide with her locked bird can't be read" {
  tab = open_tab("/")
  tab.click("Lock no. 1")
  tab.store(:local, "guide", "not a guide")
  tab.reload()
  expect tab.count(css(".locked")) == 0 and tab.is_visible(warning)
}
