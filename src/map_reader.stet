// Finds a map's path through the atlas from its number. A stage can have a million steps, so the
// reader remembers where it was in each layer, and reading all the maps in order passes each step
// of a path only once.
import ./areas { Area }
import ./atlas { Atlas, Stage, Step }
import ./proofs/paths { is_linked, ways_through }

// The steps before the one `at` in the stage at `position` have `skipped` ways to finish.
data Bookmark { position: Int, at: Int, skipped: Int }

pub type MapReader {
  pub readonly wards: List<Area> = [],    // The current map's, in the order that they're drawn.
  pub readonly entries: List<Size> = [],  // Their positions in the atlas's list of wards.
  bookmarks: List<Bookmark>,
  pub readonly atlas: read Atlas,
}

pub fn MapReader.new(atlas: Atlas) -> MapReader {
  MapReader {
    bookmarks: List.filled(atlas.layers.size, Bookmark { position: 0, at: 0, skipped: 0 }),
    atlas,
  }
}

pub fn MapReader.turn_to(edit self, number: Int) {
  @wards.clear()
  @entries.clear()
  var position = 0, to_skip = number - 1
  for left in reverse 1..@atlas.layers.size {
    stage = @atlas.layers[left][position]
    var mark = @bookmarks[left]
    if mark.position != position or mark.skipped > to_skip {
      mark = Bookmark { position, at: 0, skipped: 0 }
    }

    mark.advance(stage, @atlas.layers[left - 1], to_skip)
    @bookmarks[left] = mark
    step = stage.steps[mark.at]
    @wards.push(@atlas.wards[step.ward])
    @entries.push(step.ward)
    (position, to_skip) = (step.next, to_skip - mark.skipped)
  }
}

// Moves on to the step that the way to finish at `index` begins with.
fn Bookmark.advance(edit self, stage: Stage, below: [Stage], index: Int) {
  loop {
    maps = below[stage.steps[@at].next].maps
    if index - @skipped < maps { return }
    @skipped += maps
    @at += 1
  }
}
