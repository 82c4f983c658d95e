// The player's best stars for each night, which the browser keeps.
import json { Json }
import storage
import ./rules/attempt { Stars }
import ./rules/nights { Night }

data Saved { best_by_night: Map<Int, Stars> = Map() }
Saved is Json

live saved = storage.slot("two-over-the-wall.progress", Saved {})

pub live total = nights.offered.sum(night => best(night.number))

pub fn best(number: Int) -> Stars { @saved.value.best_by_night.get(number) else 0 }

pub fn record(number: Int, stars: Stars) {
  @saved.change(it => it.best_by_night[number] = max(stars, it.best_by_night.get(number) else 0))
}

pub fn first_unfinished() -> Night {
  nights.offered.first_where(night => best(night.number) == 0) else nights.offered[0]
}
