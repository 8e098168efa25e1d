// The player's paintings, in the order that they were begun.
import json { Json }
import ../rules/patterns { Pattern }

// Two paintings may look alike, and another tab may move one up the list, so each has an id.
pub data Painting { id: Int, pattern: Pattern }
pub Painting is Json

pub type Gallery { pub readonly paintings: List<Painting> = [], next_id: Int = 0 }
  // The ids rise, so no two are the same. That of a painting that's forgotten is never given again.
  claim every k in 1..@paintings.size { @paintings[k - 1].id < @paintings[k].id }
  claim every painting in @paintings { painting.id < @next_id }
  claim every method { @next_id >= old @next_id }

pub Gallery is Json {
  is_saved = true
  version = 2
  fn upgrade(take old: GalleryV1) -> Gallery {
    paintings =
      List.filled_by(old.paintings.size, id => Painting { id, pattern: old.paintings[id] })
    Gallery { paintings, next_id: old.paintings.size }
  }
}

data GalleryV1 { paintings: List<Pattern> = [] }
pub GalleryV1 is Json

pub fn Gallery.new() -> Gallery { Gallery {} }

// Painting on the chosen painting changes it. If there's none, or it has been changed or forgotten
// since it was chosen, a new one is begun. Returns the painting that has this pattern.
pub fn Gallery.paint(edit self, chosen: Painting?, pattern: Pattern) -> Painting {
  claim result.pattern == pattern
  claim if chosen is some(painting) and (old @paintings).has(painting) {
    result.id == painting.id
      and @paintings
        == (old @paintings).map(other => if other == painting { result } else { other })
  } else {
    result.id == old @next_id and @paintings == old @paintings + [result]
  }

  if chosen is some(painting) and @paintings.find(painting) is some(index) {
    @paintings[index].pattern = pattern
    return @paintings[index]
  }

  begun = Painting { id: @next_id, pattern }
  @next_id += 1
  @paintings.push(begun)
  begun
}

pub fn Gallery.forget(edit self, chosen: Painting) {
  // That one painting goes, and the rest stay as they were, in order.
  spec was = old @paintings
  claim if was.has(chosen) {
    any k in 0..was.size { was[k] == chosen and @paintings == was[..k] + was[k + 1..] }
  } else {
    @paintings == was
  }

  if @paintings.find(chosen) is some(index) { _ = @paintings.remove(index) }
}
