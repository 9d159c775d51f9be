// The most stars that each Sunday has earned in this browser.
import json { Json }
import storage
import ./sim/sundays { Sunday }

data Best { stars: Map<Text, Int> = Map() }
Best is Json

live saved = storage.slot("best", Best {})

// It's none for a Sunday that has never been played to the end.
pub fn stars_for(sunday: Sunday) -> Int? { @saved.value.stars.get(sunday.name) }

pub fn record(sunday: Sunday, stars: Int) {
  @saved.change(best => best.stars[sunday.name] = max(stars, best.stars.get(sunday.name) else 0))
}
