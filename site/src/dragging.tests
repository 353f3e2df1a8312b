import test_tabs
import ./driving { drawn_curve, open_page, point_at, pull }

with test_tabs

test "a point that's removed while it's held doesn't pass the drag to its neighbor" {
  tab = open_page()
  pull(tab, "Point 2", 0.05, 0.6)
  tab.press(each("delete", "backspace"))
  point_at(tab, 0.2, 0.2)
  tab.pointer_up()
  expect drawn_curve(tab) == "M0,0 C140,0 590,-1039 680,-940 C760,-988 840,-1000 1000,-1000"
}

test "a point that's removed before the pointer has moved doesn't pass the drag on either" {
  tab = open_page()
  tab.hover("Point 2")
  tab.pointer_down()
  tab.press("delete")
  point_at(tab, 0.2, 0.2)
  tab.pointer_up()
  expect drawn_curve(tab) == "M0,0 C140,0 590,-1039 680,-940 C760,-988 840,-1000 1000,-1000"
}
