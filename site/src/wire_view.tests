import test_tabs { wait }
import ./reading { across_caption, open_page }
import ./track { Shape }

with test_tabs

test "when the opening four have settled, nothing crosses the dashed line's caption" {
  set_time_limit(5m)
  tab = open_page()
  tab.click(each(Shape.all).title)
  wait(70s)
  expect across_caption(tab) == []
}
