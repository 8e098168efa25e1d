// What the browser keeps of the player's work: each garden's stars, rosette, presses and merges,
// and the paintings.
import json { Json }
import shading { vec2 }
import storage
import ../garden/gardens { Garden, Placement, Steering }
import ../garden/levels { Level }
import ../play/gallery { Gallery, Painting }
import ../rules/mill { Setting }
import ../rules/patterns { Pattern }
import ../rules/press { Kind }

// ## Stars

type Stars = Int where 0 <= it <= 3

// The key is a level's name.
data Progress { stars: Map<Text, Stars> = Map() }
Progress is Json

live saved = storage.slot("progress", Progress {})

pub fn stars_in(level: Level) -> Int { @saved.value.stars.get(level.name) else 0 }

pub fn record(level: Level, stars: Int) {
  @saved.change(it => it.stars[level.name] = max(it.stars.get(level.name) else 0, stars))
}

// ## Rosettes

// These are levels' names.
data Rosettes { earned: List<Text> = [] }
Rosettes is Json

live rosettes = storage.slot("rosettes", Rosettes {})

pub fn has_rosette(level: Level) -> Bool { @rosettes.value.earned.has(level.name) }

pub fn record_rosette(level: Level) {
  @rosettes.change(it => {
    if not it.earned.has(level.name) { it.earned.push(level.name) }
  })
}

// ## Presses and merges

// A press is kept by its place, since a later release may number the sockets differently.
data Placed { kind: Kind, x: F32, y: F32 }
Placed is Json

// The key is a level's name.
data Layouts { presses: Map<Text, List<Placed>> = Map() }
Layouts is Json

live layouts = storage.slot("layouts", Layouts {})

// So is a merge.
data Steered { setting: Setting, x: F32, y: F32 }
Steered is Json

// The key is a level's name.
data Merges { settings: Map<Text, List<Steered>> = Map() }
Merges is Json

live merges = storage.slot("merges", Merges {})

// A level's garden, which opens with the presses and the merges as the player left them.
pub fn garden_as_left(level: Level) -> Garden {
  var garden = level.garden()
  if @layouts.value.presses.get(level.name) is some(kept) {
    garden.opening.placements =
      kept.map(one => Placement { kind: one.kind, near: vec2(one.x, one.y) })
  }

  if @merges.value.settings.get(level.name) is some(kept) {
    garden.opening.steering =
      kept.map(one => Steering { setting: one.setting, near: vec2(one.x, one.y) })
  }

  garden
}

pub fn keep_presses(level: Level, placements: [Placement]) {
  kept = placements.map(one => Placed { kind: one.kind, x: one.near.x, y: one.near.y })
  @layouts.change(it => it.presses[level.name] = copy kept)
}

pub fn keep_steering(level: Level, steering: [Steering]) {
  kept = steering.map(one => Steered { setting: one.setting, x: one.near.x, y: one.near.y })
  @merges.change(it => it.settings[level.name] = copy kept)
}

// ## Paintings

live gallery = storage.slot("gallery", Gallery())
pub live paintings = @gallery.value.paintings

pub fn keep_painting(chosen: Painting?, pattern: Pattern) -> Painting {
  @gallery.change(it => it.paint(chosen, pattern))
}

pub fn forget_painting(chosen: Painting) { @gallery.change(it => it.forget(chosen)) }
