import test_tabs { css, open_tab }

with test_tabs

test "the opening island is drawn, with its face values and landmarks" {
  tab = open_tab("/")
  expect tab.texts(css(".land .stamp text")).join("") == "3¢1¢2¢1¢1¢4¢1¢2¢3¢2¢5¢1¢"
  expect tab.count(css(`use[href="#sprite-station"]`)) == 1
}
