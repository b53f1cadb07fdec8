// The wall, with the choices of how to look at it.
import icons { Icon }
import widgets/tabs
import ./parts { divided_owners }
import ./stage { Stage }
import ./studio
import ./viewing { View }

pub view Viewer() {
  <section class="viewer" aria-label="The sign">
    <div class="view-bar">
      <tabs.Tabs
        id="views"
        aria-label="View"
        items={View.all}
        selected={viewing.shown}
        on.select={viewing.show(value)}
      >
        view label(choice) {
          match choice {
            :night => <Icon name={icons.moon}/>
            :daylight => <Icon name={icons.sun}/>
            :pattern => <Icon name={icons.ruler}/>
          }
          {choice.label}
        }
      </tabs.Tabs>
      if viewing.shown is :night {
        <label>
          "Power"
          <input
            type="checkbox"
            role="switch"
            checked={viewing.is_switched_on}
            on.change={viewing.set_switch(checked)}
          />
        </label>
      }
      if viewing.shown is not :pattern {
        <label>
          "Walk past"
          <input
            type="range"
            min="-55"
            max="55"
            value={viewing.angle}
            on.input={viewing.stand_at(value)}
          />
        </label>
      }
    </div>
    <tabs.Panel id="views">
      <Stage/>
      <UnbentNotice/>
      <ClashNotice/>
      <CoverNotice/>
      <DividedNotice/>
      <p class="caption muted">
        if viewing.spotlight is some(number) {
          "This is tube {number} by itself. "
          <button class="link" on.click={viewing.toggle_spotlight(number)}>"Show them all"</button>
        } else {
          {caption(viewing.shown)}
        }
      </p>
    </tabs.Panel>
  </section>
}

view UnbentNotice() {
  if studio.has_lost_link {
    <p class="alert warning" role="status">
      "The strokes couldn't be linked, so only your pen's lines are shown. Undo, or erase a stroke."
    </p>
  } else if not studio.unbent.is_empty() {
    (verb, them) = if studio.unbent.size == 1 { ("is", "it") } else { ("are", "them") }
    <p class="alert warning" role="status">
      "{studio.unbent.size.with_noun("stroke", "strokes")} couldn't be bent, and {verb} marked with stripes. "
      "Erase {them} and redraw {them}."
    </p>
  }
}

view ClashNotice() {
  if not studio.rings.is_empty() {
    <p class="alert warning" role="status">
      "This sign can't be bent as shown, since its glass clashes. Daylight and Pattern ring each place. "
      "Try larger writing or finer glass, or move things apart."
    </p>
  }
}

view CoverNotice() {
  if studio.is_covered {
    <p class="alert warning" role="status">
      "Painted glass covers part of the sign, seen from straight ahead. "
      "Try larger writing or finer glass, or move things apart."
    </p>
  }
}

view DividedNotice() {
  live count = divided_owners(studio.tubes).size

  if @count > 0 {
    <p class="alert warning" role="status">
      "{@count.with_noun("marked shape", "marked shapes")} couldn't be bent as one tube, "
      "and had to be divided to keep within the limit or clear of other glass. "
      "No other shape shares those tubes. Try a longer tube or a smaller shape, or move things apart."
    </p>
  }
}

table caption(shown: View) -> Str {
  :night    => "Only your strokes glow. The links between them are in the dark."
  :daylight => "The black glass links one stroke to the next, and each tube ends in two white sockets."
  :pattern  => "The thin line is your pen's, and dashes are painted links. Each tube has its number at both ends."
}
