// Shares copies among shops: first what each was promised, and then each next copy to the shop
// that's likeliest to sell it.
import ./entry { Copies }
import ./odds { Chance, Odds, chances_from }

// All that the sharing knows about a shop.
pub data Outlet { minimum: Copies, odds: Odds }

pub fn promised(outlets: [Outlet]) -> Int { outlets.sum(outlet => outlet.minimum) }

pub spec fn keeps_promises(outlets: [Outlet], bundles: [Size]) -> Bool {
  bundles.size == outlets.size and every i in 0..outlets.size { bundles[i] >= outlets[i].minimum }
}

// No copy beyond a promise would have a better chance in another shop.
pub spec fn has_no_better_move(outlets: [Outlet], bundles: [Size]) -> Bool {
  require bundles.size == outlets.size

  every from in 0..outlets.size {
    every to in 0..outlets.size {
      bundles[from] <= outlets[from].minimum
        or outlets[from].odds.after(bundles[from] - 1) >= outlets[to].odds.after(bundles[to])
    }
  }
}

// Returns the position of the shop that's likeliest to sell one more copy. A tie goes to the
// smaller bundle, so that copies with no hope anywhere aren't all sent to one shop.
pub fn likeliest(outlets: [Outlet], bundles: [Size]) -> Size {
  require bundles.size == outlets.size and not outlets.is_empty()
  claim result < outlets.size
  claim every i in 0..outlets.size {
    outlets[i].odds.after(bundles[i]) <= outlets[result].odds.after(bundles[result])
  }

  var best: Size = 0
  for i, outlet in outlets {
    chance = outlet.odds.after(bundles[i])
    to_beat = outlets[best].odds.after(bundles[best])
    if chance > to_beat or (chance == to_beat and bundles[i] < bundles[best]) { best = i }
  }

  best
}

// Returns each shop's bundle, given the copies that are spare once the promises have been kept.
pub fn share(outlets: [Outlet], spare: Copies) -> List<Size> {
  require spare == 0 or not outlets.is_empty()
  claim result.sum() == promised(outlets) + spare
  claim keeps_promises(outlets, result)
  claim has_no_better_move(outlets, result)

  var bundles: List<Size> = outlets.map(outlet => Size(outlet.minimum))
  for given in 0..spare {
    invariant bundles.sum() == promised(outlets) + given

    // Each copy goes to the best place that's left, so no later copy can have a better chance.
    invariant keeps_promises(outlets, bundles) and has_no_better_move(outlets, bundles)

    next = likeliest(outlets, bundles)
    bundles[next] += 1
  }

  bundles
}

// The chance of each spare copy, wherever it goes, in the order that `share` gives them out.
pub fn spare_odds(outlets: [Outlet]) -> Odds {
  claim is_permutation(
    result.chances,
    outlets.flat_map(outlet => chances_from(outlet.odds, outlet.minimum)),
  )

  var chances = List<Chance>()
  for outlet in outlets {
    chances.extend(outlet.odds.chances[min(outlet.minimum, outlet.odds.chances.size)..])
  }

  Odds(chances)
}
