import test_tabs { css }
import ./floor { Bay }
import ./goods { good_in }
import ./helpers {
  apply_orders, fold_at_random, notice, open_page, random_sheet, reload_with, stack, totals,
}
import ./order_book { samples }
import ./picking

with test_tabs

test "the example in README.md runs as shown" {
  stamp = css("[data-branch=a1] .stamp")
  tab = open_page()
  apply_orders(tab, "Deli: A1x2 B1x2\nKiosk: A1 F2\nBakery: C1x2 C4")
  expect totals(tab) == ["5 → 5", "176 → 176 m"] and tab.texts(stamp) == ["3 crushed by B1 F2"]
  tab.click(helpers.line("b"))
  tab.click("Up")
  expect notice(tab) == "Moved aisle B to line 1.1, in Blue zone. 2 fewer crushed, same distance."
  expect totals(tab) == ["5 → 3 −2", "176 → 176 m"] and tab.texts(stamp) == ["Crushed by F2"]
  expect tab.texts(css("[aria-label=Deli] dd"))[0] == "2 → 0 −2"
}

test "the page fits narrow screens" {
  tab = open_page()
  tab.click("Down")
  for width in [340, 390, 768, 1024] {
    tab.resize(width, 800)
    expect not tab.overflows_horizontally(css("html"))
    expect not tab.overflows_horizontally(css("[role=tree]"))
  }
}

test "the longest names, stamps and totals fit any screen" {
  set_time_limit(120s)
  heavy = Bay.all.filter(bay => good_in(bay).handling == :heavy)
  lines = List.filled_by(each(4, 200), i => {
    "{i.zero_pad(3)}{"W".repeat(27)}: E1x20 A3 F1 {heavy[i % heavy.size].code()}"
  })

  tab = open_page()
  apply_orders(tab, lines.join("\n"))
  tab.click(helpers.line("amber"))
  for _ in 0..2 { tab.click("Up") }
  stamp = css("[role=tree] [data-branch=e1] .stamp")
  if lines.size == 200 {
    expect tab.texts(stamp) == ["400 crushed by B1 B3 B4 C4 D4 E4 F2 F4"]
  }

  for width in [340, 390, 768, 1024, 1280] {
    tab.resize(width, 800)
    expect not tab.overflows_horizontally(css("html"))
    expect not tab.overflows_horizontally(css("[role=tree]"))
    if lines.size == 200 {
      expect tab.bounding_box(css("table")).width <= tab.bounding_box(css(".order-list")).width
    }

    expect tab.bounding_box(stamp).height < 32.0
  }
}

test "the longest stamp shrinks only on a narrow sheet, and not on a tablet or on paper" {
  set_time_limit(120s)
  heavy = Bay.all.filter(bay => good_in(bay).handling == :heavy)
  lines = List.filled_by(200, i => "{i}: E1x5 {heavy[i % heavy.size].code()}")
  tab = open_page()
  apply_orders(tab, lines.join("\n"))
  helpers.apply_sheet(tab, "Amber:")
  (longest, short) = (css("[data-branch=e1] .stamp"), css("[data-branch=e4] .stamp"))
  expect tab.texts(longest) == ["1000 crushed by B1 B3 B4 C4 D4 E4 F2 F4"]

  // In full size it's about 2.8 times as wide as the short stamp, and in small type about twice.
  for (width, is_printing, is_full_size) in [
    (600, false, true), (768, false, true), (992, false, true), (718, true, true),
    (1280, true, true), (540, false, false), (1280, false, false),
  ] {
    tab.resize(width, 800)
    tab.set_printing(is_printing)
    (stamp, line) = (tab.bounding_box(longest), tab.bounding_box(helpers.line("e1")))
    expect (stamp.width > 2.5 * tab.bounding_box(short).width) == is_full_size
    expect stamp.height < 32.0 and stamp.x + stamp.width < line.x + line.width + 1.0
  }
}

test "a printout has the whole sheet and no controls, however small the window" {
  tab = open_page()
  tab.resize(1280, 500)
  tab.set_printing(true)
  expect tab.texts(css(".line .bay-code")).size == 24
  expect not tab.is_visible("Reverse") and not tab.is_visible("Undo")
}

test "a printout has the bays that are folded away on the screen" {
  tab = open_page()
  tab.click("Fold the bays away")
  tab.set_printing(true)
  expect tab.texts(css(".line .bay-code")) == Bay.all.map(bay => bay.code())
}

test "however a sheet is folded, it's printed line for line as it reads unfolded" {
  set_time_limit(120s)
  seed: u64 = each(1, 2, 3)
  tab = open_page()
  reload_with(tab, random_sheet(seed))
  unfolded = tab.texts(css(".line"))
  fold_at_random(tab, seed)
  folded = tab.texts(css(".line"))
  expect folded.size < unfolded.size
  tab.set_printing(true)
  expect tab.texts(css(".line")) == unfolded
  tab.set_printing(false)
  expect tab.texts(css(".line")) == folded
}

test "random use never loses or repeats a bay" {
  set_time_limit(120s)
  tab = open_page()
  tab.set_frame_rate(4)
  tab.run_random_steps(80)
  tab.reload()
  codes = tab.texts(css(".line .bay-code"))
  expect codes.size == 24 and Set.of(codes).size == 24
}

test "on a shuffled sheet, the totes, stamps and figures follow the lines as they're drawn" {
  set_time_limit(120s)
  sheet = random_sheet(each(1, 2, 3, 4))
  tab = open_page()
  reload_with(tab, sheet)
  drawn = tab.texts(css(".line .bay-code")).filter_map(code => Bay.from_name(code.lower_ascii()))
  expect drawn == sheet.route()

  var total_crushed = 0, total_metres = 0
  for order in samples.orders {
    picked = drawn.filter(bay => order.cases_of(bay) > 0)
    expect stack(tab, order.name) == picked.map(bay => bay.code()).join(" ")
    handling = picked.map(bay => good_in(bay).handling)
    var crushed = 0
    for level, bay in picked {
      is_crushed = handling[level] == :fragile and handling[level..].has(:heavy)
      is_crushing = handling[level] == :heavy and handling[..level].has(:fragile)
      expect tab.is_visible(css("[data-branch={bay.name}] .stamp")) == (is_crushed or is_crushing)
      if is_crushed { crushed += 1 }
    }

    metres = picking.pick(sheet, order).metres()
    expect tab.texts(css("[aria-label='{order.name}'] dd b")) == ["{crushed}", "{metres} m"]
    total_crushed += crushed
    total_metres += metres
  }

  expect tab.texts(css(".totals dd b")) == ["{total_crushed}", "{total_metres} m"]
}
