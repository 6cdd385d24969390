import test_tabs { css }
import ../helpers { is_locked, open_with, widths }

with test_tabs

test "editing the text keeps the measurements, and asks for the new word's" {
  tab = open_with()
  tab.click("Lock line 2")
  tab.click("Edit text")
  expect tab.value("Text") == "قلم حسن كتاب خط"
  tab.type("Text", "قلم من حسن كتاب خط")
  expect tab.texts(css(".effects p")) == ["5 words, 1 to measure."]
  tab.click("Use this text")
  expect widths(tab, 2) == ["≈7¼", "12"] and widths(tab, 3) == ["15", "11"] and is_locked(tab, 3)
  expect tab.is_visible("Word 2 of 5, on line 2") and tab.is_focused("Width")
}

test "it warns of what would be lost, and Cancel loses nothing" {
  tab = open_with()
  tab.click("Lock line 2")
  tab.click("Edit text")
  tab.type("Text", "قلم حسن")
  expect tab.is_visible("This drops 2 measured words, 1 lock.")
  tab.click("Cancel")
  expect widths(tab, 2) == ["15", "11"]
  tab.click("Edit text")
  expect tab.value("Text") == "قلم حسن كتاب خط"
}

test "a text can't be blank, or longer than a panel may be" {
  tab = open_with()
  tab.click("Edit text")
  tab.type("Text", each(" \n ", "خط ".repeat(max_words + 1)))
  expect tab.is_disabled("Use this text")
}

test "a new panel starts afresh, and Undo brings back the old one" {
  tab = open_with()
  tab.click("Word 4, خط")
  tab.click("Panel")
  tab.click("New panel…")
  tab.type("Text", "قلم\nخط")
  tab.click("Use this text")
  expect (widths(tab, 1), widths(tab, 2)) == (["≈7½"], ["≈8½"])
  tab.click("Undo")
  expect widths(tab, 1) == ["10", "12"]
}

test "an example can be opened" {
  tab = open_with()
  tab.click("Panel")
  tab.click("Muhibbi’s couplet on health")
  expect tab.texts(css(".verdict h2")) == ["2 lines of 102 dots"]
}

test "Escape doesn't throw away a text that she has typed" {
  tab = open_with()
  tab.click("Edit text")
  tab.type("Text", "بسم الله")
  tab.press("escape")
  tab.click("Keep typing")
  expect tab.value("Text") == "بسم الله"
}

test "she's asked before Escape or a reload, just when a typed text would be lost" {
  (is_new, has_typed) = (each(false, true), each(false, true))
  tab = open_with()
  for label in if is_new { ["Panel", "New panel…"][..] } else { ["Edit text"][..] } {
    tab.click(label)
  }

  if has_typed { tab.type("Text", "بسم الله") }
  if each("escape", "reload") == "reload" {
    tab.reload()
    expect tab.browser_messages().has("Leave site?") == has_typed
  } else {
    tab.press("escape")
    expect tab.is_visible("Discard") == has_typed
    if has_typed { tab.click("Discard") }
  }

  expect tab.count(css("dialog")) == 0 and widths(tab, 1) == ["10", "12"]
}

test "once a text has been used or canceled, a reload asks nothing" {
  tab = open_with()
  tab.click("Edit text")
  tab.type("Text", "بسم الله")
  tab.click(each("Use this text", "Cancel"))
  tab.reload()
  expect tab.browser_messages() == []
}
