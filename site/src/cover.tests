import random
import test_tabs { BrowserTab, css }
import ./drawing/drawing { Drawing }
import ./drawing/helpers as writing { all_eased, drawn }
import ./helpers { open_saved }
import ./rules/color { Color }
import ./rules/glass { Glass }
import ./rules/helpers as rules { measured_covers }
import ./rules/limits { Limits }
import ./rules/sign { make_tubes }

with test_tabs

fn has_notice(tab: BrowserTab) -> Bool {
  tab.texts(css(".alert")).any(text => text.starts_with("Painted glass covers part of the sign"))
}

// An overlap of under 2 mm may have the notice or not.
fn check_notice(drawing: Drawing, limits: Limits) -> ignorable BrowserTab {
  tubes = make_tubes(all_eased(drawing, limits.glass), limits)
  tab = open_saved(drawing, limits)
  if has_notice(tab) {
    expect not measured_covers(tubes, limits.glass, overlap: 0.0).is_empty()
  } else {
    expect measured_covers(tubes, limits.glass).first()?.at == none
  }

  tab
}

test "whatever is drawn, there's a notice just if painted glass covers lit glass" {
  set_time_limit(120s)
  for seed in 0..12 {
    var rng = random.new(seed)
    shapes = List.filled_by(
      3 + seed,
      _ => drawn(
        Color.all[rng.below(2)],
        List.filled_by(2 + rng.below(3), _ => (200 + rng.below(300), 200 + rng.below(300))),
      ),
    )

    check_notice(Drawing { shapes }, Limits { glass: Glass.all[seed % 4] }).close()
  }
}
