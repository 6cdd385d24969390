import test_tabs { css }
import ../helpers { open_with }

test "each word and stretch is listed with its place on the paper" with test_tabs {
  tab = open_with()
  tab.click("Measurements in millimeters")
  expect tab.texts(css(".measurements tbody :is(th, td)")).chunks(6).map(row => row.join(" | "))
    == [
      "قلم | 1 | Usual | 17 | 0–68 mm | 7 dots at 24–52 mm",
      "حسن | 1 | Usual | 12 | 72–120 mm | ",
      "كتاب | 2 | Usual | 15 | 0–60 mm | ",
      "خط | 2 | Usual | 11 | 64–108 mm | ",
    ]
}
