// What the browser keeps of the player's work: each garden's stars, rosette, presses and merges,
// and the paintings. A garden is known by its level's name. The slots' keys and the fields' names
// are in players' saves, so they can't change.
import json { Json }
import storage
import ../garden/gardens { Garden, Placement, Steering }
import ../garden/levels { Level }
import ../play/gallery { Gallery, Painting }
import ../rules/patterns { Pattern }

// ## Stars

type Stars = Int where 0 <= it <= 3

data SavedStars { stars: Map<Text, Stars> = Map() }
SavedStars is Json

live saved_stars = storage.slot("progress", SavedStars {})

pub fn stars_in(level: Level) -> Int { @saved_stars.value.stars.get(level.name) else 0 }

pub fn record_stars(level: Level, earned: Int) {
  @saved_stars.change(it => it.stars[level.name] = max(it.stars.get(level.name) else 0, earned))
}

// ## Rosettes

data SavedRosettes { earned: List<Text> = [] }
SavedRosettes is Json

live saved_rosettes = storage.slot("rosettes", SavedRosettes {})

pub fn has_rosette(level: Level) -> Bool { @saved_rosettes.value.earned.has(level.name) }

pub fn record_rosette(level: Level) {
  @saved_rosettes.change(it => {
    if not it.earned.has(level.name) { it.earned.push(level.name) }
  })
}

// ## Presses and merges

// These are saved apart, so that a tab which moves a press doesn't undo another tab's steering.
data SavedPresses { presses: Map<Text, List<Placement>> = Map() }
SavedPresses is Json

data SavedMerges { settings: Map<Text, List<Steering>> = Map() }
SavedMerges is Json

live saved_presses = storage.slot("layouts", SavedPresses {})
live saved_merges = storage.slot("merges", SavedMerges {})

// A level's garden, which opens with the presses and the merges as the player left them.
pub fn garden_as_left(level: Level) -> Garden {
  var garden = level.garden()
  if @saved_presses.value.presses.get(level.name) is some(kept) { garden.opening.placements = kept }
  if @saved_merges.value.settings.get(level.name) is some(kept) { garden.opening.steering = kept }
  garden
}

pub fn keep_presses(level: Level, placements: [Placement]) {
  @saved_presses.change(it => it.presses[level.name] = copy placements)
}

pub fn keep_steering(level: Level, steering: [Steering]) {
  @saved_merges.change(it => it.settings[level.name] = copy steering)
}

// ## Paintings

live saved_gallery = storage.slot("gallery", Gallery())
pub live paintings = @saved_gallery.value.paintings

pub fn keep_painting(chosen: Painting?, pattern: Pattern) -> Painting {
  @saved_gallery.change(it => it.paint(chosen, pattern))
}

pub fn forget_painting(chosen: Painting) { @saved_gallery.change(it => it.forget(chosen)) }
