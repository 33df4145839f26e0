import test_tabs { css, open_blank_tab, wait }

with test_tabs

test "each band has a sky, with clear paper below its picture" {
  set_time_limit(2m)
  tab = open_blank_tab()
  tab.add_gpu()
  tab.resize(400, 315)
  tab.visit("/")
  wait(50ms)
  for top in [0.0, 105.0, 210.0] {
    expect [8.0, 9.0, 10.0, 11.0].any(y => tab.color_at(css("canvas"), 70.0, top + y).r < 200)
    expect tab.color_at(css("canvas"), 150.0, top + 100.0).r > 235
  }
}
