// Decides which frames of one size class to merge. It looks only at their bitmaps.
import random
import ./bitmap { Bitmap }
import ./memory { FrameId }

pub data Candidate { frame: FrameId, occupied: Bitmap }
pub data Merge { source: FrameId, target: FrameId }

// The merges have to be made in order. No frame is both a source and a target.
pub data Plan { merges: List<Merge>, pairs_tried: Int }

// Packs the frames much as first-fit decreasing packs bins. Starting with the fullest, each frame
// tries some of the frames that have been kept so far, and is kept itself if it fits none. So the
// sparser of a pair is the one that's copied, and one frame can take in many others.
pub fn plan(
  take candidates: List<Candidate>,
  slots: Size,
  tries_per_frame: Size,
  edit rng: random.Rng,
) -> Plan {
  claim result.pairs_tried <= tries_per_frame * (old candidates).size

  candidates.sort_by_int(candidate => -candidate.occupied.count())
  var targets = List<Candidate>(), merges = List<Merge>(), pairs_tried = 0
  for done, source in candidates {
    invariant pairs_tried <= tries_per_frame * done

    // The start is random, so that the next pass tries other pairs.
    start = if targets.is_empty() { 0 } else { rng.below(targets.size) }
    (found, tries) =
      find_target(targets, source.occupied, start, min(tries_per_frame, targets.size))
    pairs_tried += tries
    index = found else {
      targets.push(source)
      continue
    }

    edit target = targets[index]
    merges.push(Merge { source: source.frame, target: target.frame })
    target.occupied = target.occupied.union(source.occupied)
    if target.occupied.count() == slots { _ = targets.swap_remove(index) }
  }

  Plan { merges, pairs_tried }
}

// Tries targets in turn from `start`, wrapping around. Returns the position of the first that
// doesn't overlap the source, and how many were tried.
fn find_target(targets: [Candidate], source: Bitmap, start: Size, max_tries: Size) -> (Int?, Int) {
  require start <= targets.size, max_tries <= targets.size
  claim 0 <= result.1 <= max_tries
  claim if result.0 is some(index) { not targets[index].occupied.overlaps(source) }

  for tried in 0..max_tries {
    index = if start + tried < targets.size { start + tried } else { start + tried - targets.size }
    if not targets[index].occupied.overlaps(source) { return (index, tried + 1) }
  }

  (none, max_tries)
}
