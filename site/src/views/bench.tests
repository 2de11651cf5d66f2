import test_tabs { css, open_tab }
import ../playing { swear }

with test_tabs

test "Gupta's price is clear of Finch's on a small phone" {
  tab = open_tab("/")
  tab.resize(320, 640)
  swear(tab, [3, 10, 1, 11, 6, 7, 19])
  prices = tab.bounding_boxes(css(".price"))
  expect not prices[5].overlaps(prices[6]) and not tab.overflows_horizontally(css(".bench"))
}
