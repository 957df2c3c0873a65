// Finds a map's path through the atlas from its number. A stage can have a million steps, so the
// reader remembers where it was in each layer, and reading all the maps in order passes each step
// of a path only once.
import ./areas { Area }
import ./atlas { Atlas, Stage, Step }
import ./proofs/paths { is_linked, ways_through }

// The steps before the one `at` in the stage at `position` have `skipped` ways to finish.
data Bookmark { position: Int, at: Int, skipped: Int }

spec fn Bookmark.is_in(self, stage: Stage, below: [Stage]) -> Bool {
  0 <= @at <= stage.steps.size and @skipped == ways_through(stage.steps[..@at], below)
}

pub type MapReader {
  pub readonly wards: List<Area> = [],    // The current map's, in the order that they're drawn.
  pub readonly entries: List<Size> = [],  // Their positions in the atlas's list of wards.
  bookmarks: List<Bookmark>,
  pub readonly atlas: read Atlas,
}
  claim @entries.size == @wards.size
  claim every index, entry in @entries { @atlas.wards.get(entry) == @wards[index] }
  claim @bookmarks.size == @atlas.layers.size and every left in 1..@bookmarks.size {
    if @atlas.layers[left].get(@bookmarks[left].position) is some(stage) {
      @bookmarks[left].is_in(stage, @atlas.layers[left - 1])
    }
  }

pub fn MapReader.new(atlas: Atlas) -> MapReader {
  claim result.atlas == atlas

  MapReader {
    bookmarks: List.filled(atlas.layers.size, Bookmark { position: 0, at: 0, skipped: 0 }),
    atlas,
  }
}

pub fn MapReader.turn_to(edit self, number: Int) {
  proved require 1 <= number <= @atlas.maps().size
  claim @atlas == old @atlas and @wards == @atlas.maps()[number - 1]

  @wards.clear()
  @entries.clear()
  var position = 0, to_skip = number - 1
  for left in reverse 1..@atlas.layers.size {
    invariant @wards + @atlas.layers[left - 1][position].finishes[to_skip]
      == @atlas.maps()[number - 1]

    stage = @atlas.layers[left][position]
    var mark = @bookmarks[left]
    if mark.position != position or mark.skipped > to_skip {
      mark = Bookmark { position, at: 0, skipped: 0 }
    }

    mark.advance(stage, proof_only(@atlas.wards), @atlas.layers[left - 1], to_skip)
    @bookmarks[left] = mark
    step = stage.steps[mark.at]
    @wards.push(@atlas.wards[step.ward])
    @entries.push(step.ward)
    (position, to_skip) = (step.next, to_skip - mark.skipped)
  }
}

// Moves on to the step that the way to finish at `index` begins with.
fn Bookmark.advance(
  edit self,
  stage: Stage,
  wards: ProofOnly<List<Area>>,
  below: [Stage],
  index: Int,
) {
  proved require is_linked(stage, wards, below),
    @is_in(stage, below),
    @skipped <= index < stage.maps
  claim @position == old @position and @is_in(stage, below)
  claim stage.steps.get(@at) is some(step)
    and step.ward < wards.size
    and step.next < below.size
    and 0 <= index - @skipped < below[step.next].maps
    and stage.finishes[index] == [wards[step.ward]] + below[step.next].finishes[index - @skipped]

  loop {
    maps = below[stage.steps[@at].next].maps
    if index - @skipped < maps {
      proof paths.way_at(stage.steps, wards, below, @at, index - @skipped)
      return
    }

    @skipped += maps
    @at += 1
  }
}
