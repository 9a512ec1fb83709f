import test_tabs { css, open_tab }

with test_tabs

test "a dam's number is in the address, so it can be shared and gone back to" {
  tab = open_tab("/?dam=42")
  expect tab.value("Dam no.") == "42"
  tab.click("New dam")
  expect tab.value("Dam no.") != "42" and tab.address() == "/?dam={tab.value("Dam no.")}"
  tab.back()
  expect tab.value("Dam no.") == "42"
  tab.type("Dam no.", "7")
  tab.click("Build")
  expect tab.address() == "/?dam=7"
}

test "an address with a bad number opens the first dam" {
  tab = open_tab("/?dam={each("0", "100000", "salmon", "")}")
  expect tab.value("Dam no.") == "1"
}

test "a bad number builds nothing" {
  tab = open_tab("/?dam=42")
  tab.type("Dam no.", each("0", "100000", "salmon", ""))
  tab.click("Build")
  expect tab.address() == "/?dam=42"
}
