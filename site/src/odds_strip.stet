// A bar for each copy in a shop's pile, as tall as its chance of selling.
import ./legend { Legend, Swatch }
import ./rules/odds { Odds, certain }

// The first `minimum` copies were promised, and those after `copies` aren't in the bundle. `slots`
// is how many bars the strip has room for.
pub view OddsStrip(odds: Odds, minimum: Int, copies: Int, slots: Int, is_by_hand: Bool) {
  <svg
    viewBox="0 0 {slots} 100"
    preserveAspectRatio="none"
    role="img"
    aria-label="Each copy's chance of selling"
  >
    if is_by_hand {
      <path class="by-hand" d={bars(odds, 0, copies)}/>
    } else {
      <path class="promised" d={bars(odds, 0, minimum)}/>
      <path class="shared" d={bars(odds, minimum, copies)}/>
    }
    <path
      class="withheld"
      d={bars(odds, copies, min(slots, odds.chances.count(chance => chance >= faint)))}
    />
  </svg>
}

pub view OddsLegend(has_by_hand: Bool) {
  <Legend>
    if has_by_hand { <Swatch paint="var(--by-hand)">"Set by hand"</Swatch> }
    <Swatch paint="var(--promised)">"Promised"</Swatch>
    <Swatch paint="var(--sold)">"Shared by demand"</Swatch>
    <Swatch paint="var(--rule)">"Not in the bundle"</Swatch>
  </Legend>
}

// A copy that isn't in the bundle is only drawn if it has this much of a chance.
const faint = certain / 50

// Even a hopeless copy gets a stub, so that a promise can be seen.
const least_height = 6

fn bars(odds: Odds, from: Int, to: Int) -> Text {
  var path = ""
  for position in from..to {
    height = max(least_height, odds.after(position) * 100 / certain)
    path.add("M{position} 100v-{height}h.75v{height}z")
  }

  path
}

expect bars(Odds([900_000, 500_000]), 1, 3) == "M1 100v-50h.75v50zM2 100v-6h.75v6z"
