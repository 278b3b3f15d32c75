import test_tabs { css }
import ./helpers { open_page }

with test_tabs

test "the page fits narrow screens" {
  tab = open_page()
  tab.click("Down")
  for width in [340, 390, 768, 1024] {
    tab.resize(width, 800)
    expect not tab.overflows_horizontally(css("html"))
    expect not tab.overflows_horizontally(css("[role=tree]"))
  }
}

test "a printout has the whole sheet and no controls, however small the window" {
  tab = open_page()
  tab.resize(1280, 500)
  tab.set_printing(true)
  expect tab.count(css(".line .bay-code")) == 24
  expect not tab.is_visible("Reverse") and not tab.is_visible("Undo")
}

test "random use never loses or repeats a bay" {
  set_time_limit(120s)
  tab = open_page()
  tab.set_frame_rate(4)
  tab.run_random_steps(80)
  tab.reload()
  codes = tab.texts(css(".line .bay-code"))
  expect codes.size == 24 and Set.of(codes).size == 24
}
