import test_tabs { css, open_tab }
import ../testing/reading { plate_features, plate_names }

with test_tabs

test "a locked bird keeps its place, name and look while its cousins regrow" {
  tab = open_tab("/")
  (names, looks) = (plate_names(tab), plate_features(tab))
  tab.click("Lock no. 3")
  expect plate_features(tab) == looks

  for _ in 0..2 {
    tab.click("Regrow 11 cousins")
    expect plate_names(tab)[2] == names[2]
    for i, look in plate_features(tab) { expect (look == looks[i]) == (i == 2) }
  }

  tab.click("Lock no. 3")
  expect plate_features(tab)[2] == looks[2]
  tab.click("Regrow all twelve")
  expect plate_features(tab)[2] != looks[2]
}

test "a locked wader outlasts its water, as a vagrant" {
  tab = open_tab("/")
  wader = plate_features(tab)[0]
  tab.click("Lock no. 1")
  expect tab.count(css(".vagrant")) == 0
  tab.click("Orchard")
  expect plate_features(tab)[0] == wader
  expect tab.count(css(".vagrant")) == 1 and tab.is_visible(css("#bird-1 .vagrant"))
}

test "the ancestor can be replaced only once nothing is locked" {
  tab = open_tab("/")
  (title, looks) = (tab.texts(css(".sheet-title")), plate_features(tab))
  for number in 1..=11 { tab.click("Lock no. {number}") }
  expect tab.is_visible("Regrow 1 cousin") and tab.is_disabled("New ancestor")
  tab.click("Lock no. 12")
  expect tab.is_disabled("All twelve are locked")

  tab.click("Unlock all")
  expect plate_features(tab) == looks
  tab.click("New ancestor")
  expect plate_features(tab) != looks and tab.texts(css(".sheet-title")) != title
}
