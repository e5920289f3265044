import test_tabs { css, open_tab }

test "each key does what the list says" with test_tabs {
  tab = open_tab("/")
  tab.press("t")
  expect tab.attribute("Tissue", "aria-pressed") == "true"
  tab.press("b")
  expect tab.attribute("Brush", "aria-pressed") == "true"
  tab.press("w")
  expect tab.texts(css("#recipe")) == ["Clean water"] and tab.value("Water") == "100"
  tab.press("h")
  expect tab.attribute("Hair dryer", "aria-pressed") == "true"
  tab.press("d")
  expect tab.is_checked("Show it on the sheet")
}

test "holding H down leaves the hair dryer on" with test_tabs {
  tab = open_tab("/")
  tab.key_down("h")
  tab.key_repeat("h")
  tab.key_up("h")
  expect tab.attribute("Hair dryer", "aria-pressed") == "true"
}

test "every key does the same however long it's held" with test_tabs {
  key = commands[each(0..commands.size)].keys
  tab = open_tab("/")
  tab.key_down(key)
  pressed = tab.screen()
  for _ in 0..3 {
    tab.key_repeat(key)
    expect tab.screen() == pressed
  }
}

test "the list has the keys for the moment, its tries and the pause" with test_tabs {
  tab = open_tab("/")
  expect tab.texts(css(".keys dt"))[5..]
    == ["Keep this moment", "Go back to it", "Compare the tries", "Pause or resume"]
  expect tab.texts(css(".keys dd"))[5..] == ["K", "G", "C", "P"]
}
