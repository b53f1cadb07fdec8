import test_tabs { BrowserTab, css, open_tab }
import vectors { vec2 }
import ../drawing/drawing { Drawing }
import ../drawing/helpers as writing { all_eased, drawn }
import ../helpers {
  attribute, download, drag, figure, has_notice, middle_of, numbers, open_empty_wall, open_saved,
  totals,
}
import ../rules/helpers as rules { measured_clashes }
import ../rules/limits { Limits }
import ../rules/sign { make_tubes }

with test_tabs

const clashing = "This sign can't be bent as shown"

// The rings in the download, which has as many as the screen.
fn rings_of(tab: BrowserTab) -> List<Point> {
  circles = download(tab).filter(tag => tag.contains(`class="clash"`))
  expect circles.size == tab.count(css(".clash"))
  for circle in circles {
    expect attribute(circle, "r") == "47" and attribute(circle, "stroke-width") == "4"
  }

  circles.map(circle => middle_of(circle))
}

fn forty_reds_and_a_blue() -> Drawing {
  red = drawn(:red, [(300, 450), (900, 450)])
  Drawing { shapes: List.filled(40, red) + [drawn(:blue, [(300, 750), (900, 750)])] }
}

test "an empty wall has no depth and no clashes" {
  tab = open_empty_wall()
  expect figure(tab, "Depth") == "0 mm"
    and figure(tab, "Clashes") == "0"
    and not has_notice(tab, clashing)
}

test "the opening example is clear" {
  tab = open_tab("/")
  tab.click("Daylight")
  expect figure(tab, "Clashes") == "0"
    and rings_of(tab).is_empty()
    and not has_notice(tab, clashing)
}

test "a tangle is lit and listed with a notice, until it's erased" {
  set_time_limit(120s)
  tab = open_saved(forty_reds_and_a_blue())
  figures = tab.texts(css(".stats dd"))
  expect has_notice(tab, clashing)
    and tab.has_text(css(".alert"), "larger writing or finer glass, or move")
  expect numbers(figure(tab, "Clashes"))[0] > 0.0 and numbers(figure(tab, "Depth"))[0] <= 144.0
  expect tab.texts(css("tbody td:nth-child(3)")).sum(text => numbers(text)[0]) == 41.0
  expect rings_of(tab).is_empty()

  tab.reload()
  expect tab.texts(css(".stats dd")) == figures and has_notice(tab, clashing)
  tab.click("Erase")
  drag(tab, [(600, 450)])
  expect figure(tab, "Clashes") == "0"
    and figure(tab, "Depth") == "72 mm"
    and not has_notice(tab, clashing)
}

test "Daylight and Pattern ring every clash, and a tube that's shown by itself has only its own" {
  set_time_limit(120s)
  drawing = forty_reds_and_a_blue()
  tubes = make_tubes(all_eased(drawing, :standard), Limits {})
  clashes = measured_clashes(tubes, :standard)
  tab = open_saved(drawing)
  for (view, degrees) in [("Daylight", 55), ("Daylight", -55), ("Pattern", 0)] {
    tab.click(view)
    var slant = vec2(0.0, 0.0)
    if view == "Daylight" {
      tab.type("Walk past", "{degrees}")
      slant = vec2(F64(degrees).to_radians().tan(), 0.22)
    }

    rings = rings_of(tab)
    seen = clashes.map(clash => clash.at.xy() + slant * clash.at.z)
    expect "{rings.size}" == figure(tab, "Clashes")
    expect seen.all(clash => rings.any(ring => (ring - clash).length() < 45.0))
    expect rings.all(ring => seen.any(clash => (ring - clash).length() < 45.0))
  }

  tab.click("Show only tube {totals(tab)[0]}")
  expect tab.attribute(css(".glass"), "stroke") == "#6f93e8" and rings_of(tab).is_empty()
  tab.click("Show only tube {clashes[0].tube + 1}")
  rings = rings_of(tab)
  own = clashes.filter(clash => clash.tube == clashes[0].tube)
  expect own.all(clash => rings.any(ring => (ring - clash.at.xy()).length() < 45.0))
  expect rings.all(ring => own.any(clash => (ring - clash.at.xy()).length() < 45.0))
}
