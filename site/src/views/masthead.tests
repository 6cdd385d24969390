import test_tabs { BrowserTab, css, open_tab }
import ../helpers { choose_file, fills, is_locked, make_panel, open_with, small_panel, toasts }
import ../rules/plan { Plan }
import ../rules/words { Word }

with test_tabs

test "a panel that's saved to a file opens as it was" {
  tab = open_with()
  tab.click("Lock line 2")
  tab.click("Save to a file")
  saved = tab.downloads()[0].body
  tab.click("Panel")
  tab.click("Ibn al-Bawwab, on writing")
  expect fills(tab).size == 4
  choose_file(tab, saved)
  expect fills(tab) == ["Full", "3 dots short"] and is_locked(tab, 2)
}

test "a file that's damaged, or that breaks a rule, is refused" {
  var panel = small_panel()
  panel.lock(Plan.of(panel).rows[0].line)
  (part, damaged) = each(
    ("\{", ""),
    (`"stretches":[28]`, `"stretches":[37]`),
    (`"first":0`, `"first":3`),
    (`"place":2`, `"place":9`),
    (`"nib":400`, `"nib":0`),
  )
  tab = open_with()
  choose_file(tab, json.encode(panel).replace(part, damaged).bytes)
  expect toasts(tab).contains("isn’t a panel") and tab.is_disabled("Undo")
}

test "a file with no words shows an empty panel" {
  tab = open_with()
  choose_file(tab, json.encode(Panel([])).bytes)
  expect tab.texts(css(".verdict h2")) == ["0 lines of 70 dots"]
  tab.click(each("Pen", "Guide"))
}

test "a panel that an example replaced can be brought back after a reload" {
  tab = open_with()
  tab.click("Panel")
  tab.click("Ibn al-Bawwab, on writing")
  tab.reload()
  tab.click("Panel")
  tab.click("قلم حسن كتاب خط, with a 4 mm nib")
  expect fills(tab) == ["Full", "3 dots short"]
}

type Replacement = example | file | new_panel

fn replace_by(tab: BrowserTab, how: Replacement) {
  match how {
    :example => {
      tab.click("Panel")
      tab.click("Ibn al-Bawwab, on writing")
    }
    :file => choose_file(tab, json.encode(Panel([Word("نون")])).bytes)
    :new_panel => make_panel(tab, "بسم")
  }
}

test "however a panel is replaced, and replaced again, it can be brought back as it was" {
  tab = open_with()
  tab.click("Lock line 2")
  saved = tab.stored(:local, "panel")
  replace_by(tab, each(Replacement.all))
  replace_by(tab, each(Replacement.all))
  tab.close()

  later = open_tab("/")
  expect later.stored(:local, "panel") != saved
  later.click("Panel")
  later.click("قلم حسن كتاب خط, with a 4 mm nib")
  expect later.stored(:local, "panel") == saved
}

test "looking through the examples adds only her own panel to the menu" {
  tab = open_with()
  for example in Example.all {
    tab.click("Panel")
    tab.click(example.label)
  }

  tab.click("Panel")
  expect tab.texts(css("[role=menuitem] bdi")) == ["قلم حسن كتاب خط"]
}
