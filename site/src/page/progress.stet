// The stars that have been earned in each garden, which the browser keeps.
import json { Json }
import storage
import ../garden/levels { Level }

type Stars = Int where 0 <= it <= 3

// The key is a level's name.
data Progress { stars: Map<Text, Stars> = Map() }
Progress is Json

live saved = storage.slot("progress", Progress {})

pub fn stars_in(level: Level) -> Int { @saved.value.stars.get(level.name) else 0 }

pub fn record(level: Level, stars: Int) {
  @saved.change(it => it.stars[level.name] = max(it.stars.get(level.name) else 0, stars))
}
