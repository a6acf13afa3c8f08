// Decides which frames of one size class to merge. It looks only at their bitmaps.
import random
import ./bitmap { Bitmap, Granule }
import ./memory { FrameId }

pub data Candidate { frame: FrameId, occupied: Bitmap }
pub data Merge { source: FrameId, target: FrameId }

// The merges have to be made in order.
pub data Plan { merges: List<Merge>, pairs_tried: Int }

pub spec fn has_frame(candidates: [Candidate], frame: FrameId) -> Bool {
  opaque

  any candidate in candidates { candidate.frame == frame }
}

// Says whether a frame had an object at this granule, before any merge.
pub spec fn occupies(candidates: [Candidate], frame: FrameId, granule: Granule) -> Bool {
  opaque

  any candidate in candidates { candidate.frame == frame and candidate.occupied.has(granule) }
}

// Says whether some merges can be made one after another, with no object landing on another.
pub spec fn are_safe(merges: [Merge], candidates: [Candidate]) -> Bool {
  opaque

  (every merge in merges {
    has_frame(candidates, merge.source)
      and has_frame(candidates, merge.target)
      and every granule: Granule {
        not (occupies(candidates, merge.source, granule)
          and occupies(candidates, merge.target, granule))
      }
  })
    and every i, merge in merges {
      every j, other in merges {
        merge.source != other.target
          and (i == j or merge.source != other.source)
          and every granule: Granule {
            i == j
              or merge.target != other.target
              or not (occupies(candidates, merge.source, granule)
                and occupies(candidates, other.source, granule))
          }
      }
    }
}

// Packs the frames much as first-fit decreasing packs bins. Starting with the fullest, each frame
// tries some of the frames that have been kept so far, and is kept itself if it fits none. So the
// sparser of a pair is the one that's copied, and one frame can take in many others.
pub fn plan(
  take candidates: List<Candidate>,
  slots: Size,
  tries_per_frame: Size,
  edit rng: random.Rng,
) -> Plan {
  proved require candidates.all_distinct(candidate => candidate.frame)
  claim are_safe(result.merges, candidates)
  claim Bitmap.overlaps.calls.size == result.pairs_tried
  claim result.merges.size <= result.pairs_tried <= tries_per_frame * (old candidates).size

  spec given = candidates
  candidates.sort_by_int(candidate => -candidate.occupied.count())
  prove every candidate in candidates {
    has_frame(given, candidate.frame) and every granule: Granule {
      occupies(given, candidate.frame, granule) == candidate.occupied.has(granule)
    }
  }

  var targets = List<Candidate>(), merges = List<Merge>(), pairs_tried = 0
  for done, source in candidates {
    // The plan so far is safe, and within its bound.
    invariant merges.size <= pairs_tried <= tries_per_frame * done
    invariant Bitmap.overlaps.calls.size == pairs_tried
    invariant are_safe(merges, given)
    invariant targets.all_distinct(target => target.frame)

    // A frame that's still to come is in no merge, and isn't a target.
    invariant every later in done..candidates.size {
      frame = candidates[later].frame
      (every target in targets { target.frame != frame })
        and every merge in merges { merge.source != frame and merge.target != frame }
    }

    // A target's bitmap has its own objects, and those of each frame that it has taken in.
    invariant every target in targets {
      has_frame(given, target.frame) and every granule: Granule {
        if occupies(given, target.frame, granule) { target.occupied.has(granule) }
      }
    }

    invariant every target in targets {
      every merge in merges {
        merge.source != target.frame and every granule: Granule {
          if merge.target == target.frame and occupies(given, merge.source, granule) {
            target.occupied.has(granule)
          }
        }
      }
    }

    // The start is random, so that the next pass tries other pairs.
    start = if targets.is_empty() { 0 } else { rng.below(targets.size) }
    (found, tries) =
      find_target(targets, source.occupied, start, min(tries_per_frame, targets.size))
    pairs_tried += tries
    index = found else {
      targets.push(source)
      continue
    }

    edit target = targets[index]
    merges.push(Merge { source: source.frame, target: target.frame })
    target.occupied = target.occupied.union(source.occupied)
    if target.occupied.count() == slots { _ = targets.swap_remove(index) }
  }

  Plan { merges, pairs_tried }
}

// Tries targets in turn from `start`, wrapping around. Returns the position of the first that
// doesn't overlap the source, and how many were tried.
fn find_target(targets: [Candidate], source: Bitmap, start: Size, max_tries: Size) -> (Int?, Int) {
  require start <= targets.size, max_tries <= targets.size
  claim 0 <= result.1 <= max_tries
  claim Bitmap.overlaps.calls.size == result.1
  claim if result.0 is some(index) {
    result.1 >= 1 and not targets[index].occupied.overlaps(source)
  }

  for tried in 0..max_tries {
    index = if start + tried < targets.size { start + tried } else { start + tried - targets.size }
    if not targets[index].occupied.overlaps(source) { return (index, tried + 1) }
  }

  (none, max_tries)
}
