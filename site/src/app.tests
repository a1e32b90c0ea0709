import test_tabs { open_tab, role, wait }

with test_tabs

test "the cake browns from the tin inward" {
  tab = open_tab("/")
  tab.set_frame_rate(4)
  cake = role(:img, "The cake")
  wait(1s)
  expect tab.color_at(cake, 400.0, 120.0).r > 240
  wait(25s)
  expect tab.color_at(cake, 400.0, 120.0).r < 220 and tab.color_at(cake, 400.0, 380.0).r > 240
}

test "the bean swims to a held pointer" {
  tab = open_tab("/")
  tab.set_frame_rate(10)
  cake = role(:img, "The cake")
  tab.point_at(cake, 400.0, 400.0)
  tab.pointer_down()
  wait(6s)
  tab.pointer_up()
  colors = [-6.0, 0.0, 6.0].map(aside => tab.color_at(cake, 400.0 + aside, 400.0))
  expect colors.any(color => color.g > color.r + 20)
}
