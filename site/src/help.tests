import test_tabs { open_tab, role }

test "help opens from its button or its key, and lists the shortcuts" with test_tabs {
  tab = open_tab("/")
  tab.click("How it works")
  expect tab.has_text(role(:dialog), "Show a later spring")
  expect tab.has_text(role(:dialog), "Mark it as booked")
  expect tab.has_text(role(:dialog), "Use free days")
  tab.click("Close")
  expect tab.count(role(:dialog)) == 0
  tab.press("?")
  expect tab.count(role(:dialog)) == 1
}
