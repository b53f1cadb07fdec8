import math { tau }
import random
import test_tabs { BrowserTab, css, open_tab }
import ./drawing/drawing { Drawing }
import ./drawing/helpers as writing { all_eased, drawn, typed }
import ./helpers { figure, has_notice, open_empty_wall, open_saved }
import ./rules/color { Color }
import ./rules/glass { Glass }
import ./rules/helpers as rules { measured_covers }
import ./rules/limits { Limits }
import ./rules/sign { make_tubes }

with test_tabs

const covered = "Painted glass covers part of the sign"

// An overlap of under 2 mm may have the notice or not.
fn check_notice(drawing: Drawing, limits: Limits) -> ignorable BrowserTab {
  tubes = make_tubes(all_eased(drawing, limits.glass), limits)
  tab = open_saved(drawing, limits)
  if has_notice(tab, covered) {
    expect not measured_covers(tubes, limits.glass, overlap: 0.0).is_empty()
  } else {
    expect measured_covers(tubes, limits.glass).first()?.at == none
  }

  tab
}

test "whatever is drawn, there's a notice just if painted glass covers lit glass" {
  set_time_limit(120s)
  for seed in 0..6 {
    var rng = random.new(seed)
    shapes = List.filled_by(
      3 + 2 * seed,
      _ => drawn(
        Color.all[rng.below(2)],
        List.filled_by(2 + rng.below(3), _ => (200 + rng.below(300), 200 + rng.below(300))),
      ),
    )

    check_notice(Drawing { shapes }, Limits { glass: Glass.all[seed % 4] }).close()
  }
}

test "the opening example has no notice" {
  tab = open_tab("/")
  expect tab.count(css(".alert")) == 0 and figure(tab, "Clashes") == "0"
}

test "covered glass has its notice, and isn't counted as a clash" {
  drawing = typed("Happy Birthday")
  tab = check_notice(drawing, Limits { glass: :heavy })
  expect has_notice(tab, covered)
    and tab.count(css(".alert")) == 1
    and figure(tab, "Clashes") == "0"
  tab.click("12 mm")
  expect tab.count(css(".alert")) == 0 and figure(tab, "Clashes") == "0"
}

test "a lone O that closes on its start has the notice in every glass, and one with a gap doesn't" {
  set_time_limit(120s)
  (share, is_covered) = each((1.0, true), (0.95, false))
  tab = open_empty_wall()
  for move in 0..=60 {
    angle = tau * share * F64(move) / 60.0
    tab.point_at(css(".sheet"), 800.0 + 150.0 * angle.sin(), 450.0 - 150.0 * angle.cos())
    if move == 0 { tab.pointer_down() }
  }

  tab.pointer_up()
  for glass in Glass.all {
    tab.click("{glass.diameter} mm")
    expect figure(tab, "Tubes") == "1" and figure(tab, "Clashes") == "0"
    expect has_notice(tab, covered) == is_covered and tab.is_visible(css(".alert")) == is_covered
  }
}
