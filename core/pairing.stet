// Decides which frames of one size class to merge. It looks only at their bitmaps.
import random
import ./bitmap { Bitmap, Granule }
import ./memory { FrameId }

pub data Candidate { frame: FrameId, occupied: Bitmap }
pub data Merge { source: FrameId, target: FrameId }

// The merges have to be made in order.
pub data Plan { merges: List<Merge>, pairs_tried: Int }

// The targets that have the same number of objects, each by its index in the list of targets.
type Group = List<Size>

// Where a target is among the groups.
data Place { objects: Size, position: Size }

pub spec fn has_frame(candidates: [Candidate], frame: FrameId) -> Bool {
  opaque

  any candidate in candidates { candidate.frame == frame }
}

// Says whether a frame had an object at this granule, before any merge.
pub spec fn occupies(candidates: [Candidate], frame: FrameId, granule: Granule) -> Bool {
  opaque

  any candidate in candidates { candidate.frame == frame and candidate.occupied.has(granule) }
}

// Says whether some merges can be made one after another, with no object landing on another.
pub spec fn are_safe(merges: [Merge], candidates: [Candidate]) -> Bool {
  opaque

  (every merge in merges {
    has_frame(candidates, merge.source)
      and has_frame(candidates, merge.target)
      and every granule: Granule {
        not (occupies(candidates, merge.source, granule)
          and occupies(candidates, merge.target, granule))
      }
  })
    and every i, merge in merges {
      every j, other in merges {
        merge.source != other.target
          and (i == j or merge.source != other.source)
          and every granule: Granule {
            i == j
              or merge.target != other.target
              or not (occupies(candidates, merge.source, granule)
                and occupies(candidates, other.source, granule))
          }
      }
    }
}

// Starting with the fullest, each frame tries some of the frames that have been kept so far, and is
// kept itself if it fits none. So the sparser of a pair is the one that's copied, and one frame can
// take in many others.
pub fn plan(
  take candidates: List<Candidate>,
  slots: Size,
  tries_per_frame: Size,
  edit rng: random.Rng,
) -> Plan {
  proved require candidates.all_distinct(candidate => candidate.frame)
  claim are_safe(result.merges, candidates)
  claim Bitmap.overlaps.calls.size == result.pairs_tried
  claim result.merges.size <= result.pairs_tried <= tries_per_frame * (old candidates).size

  spec given = candidates
  candidates.sort_by_int(candidate => -candidate.occupied.count())
  prove every candidate in candidates {
    has_frame(given, candidate.frame) and every granule: Granule {
      occupies(given, candidate.frame, granule) == candidate.occupied.has(granule)
    }
  }

  var targets = List<Candidate>(), merges = List<Merge>(), pairs_tried = 0
  var by_objects = List.filled(slots + 1, Group())
  for done, source in candidates {
    // The plan so far is safe, and within its bound.
    invariant merges.size <= pairs_tried <= tries_per_frame * done
    invariant Bitmap.overlaps.calls.size == pairs_tried
    invariant are_safe(merges, given)
    invariant targets.all_distinct(target => target.frame)

    // A frame that's still to come is in no merge, and isn't a target.
    invariant every later in done..candidates.size {
      frame = candidates[later].frame
      (every target in targets { target.frame != frame })
        and every merge in merges { merge.source != frame and merge.target != frame }
    }

    // A target's bitmap has its own objects, and those of each frame that it has taken in.
    invariant every target in targets {
      has_frame(given, target.frame) and every granule: Granule {
        if occupies(given, target.frame, granule) { target.occupied.has(granule) }
      }
    }

    invariant every target in targets {
      every merge in merges {
        merge.source != target.frame and every granule: Granule {
          if merge.target == target.frame and occupies(given, merge.source, granule) {
            target.occupied.has(granule)
          }
        }
      }
    }

    (found, tries) = find_target(targets, by_objects, source.occupied, tries_per_frame, edit rng)
    pairs_tried += tries
    place = found else {
      by_objects[source.occupied.count()].push(targets.size)
      targets.push(source)
      continue
    }

    index = by_objects[place.objects].swap_remove(place.position)
    edit target = targets[index]
    merges.push(Merge { source: source.frame, target: target.frame })
    target.occupied = target.occupied.union(source.occupied)
    by_objects[target.occupied.count()].push(index)
  }

  Plan { merges, pairs_tried }
}

// Tries the emptiest targets first, since they're the likeliest to fit, and so fuller ones get only
// the tries that are left. Returns one that doesn't overlap the source, and how many were tried.
fn find_target(
  targets: [Candidate],
  by_objects: [Group],
  source: Bitmap,
  max_tries: Size,
  edit rng: random.Rng,
) -> (Place?, Int) {
  claim 0 <= result.1 <= max_tries
  claim Bitmap.overlaps.calls.size == result.1
  claim if result.0 is some(place) {
    result.1 >= 1
      and not targets[by_objects[place.objects][place.position]].occupied.overlaps(source)
  }

  // No target is sparser than the source, and one with more than `most` objects has no room for it.
  fewest = source.count()
  most = by_objects.size - 1 - fewest
  if most < fewest { return (none, 0) }
  group_count = most - fewest + 1

  // Unless the first group offers a choice, each pass would try much the same pairs. So now and
  // then the search starts at another, which costs under one try on average.
  is_detour = by_objects[fewest].size <= max_tries and rng.below(max_tries + 1) == 0
  start = if is_detour { rng.below(group_count) } else { 0 }

  var tried = 0
  for step in 0..group_count {
    objects = fewest + wrap(start + step, group_count)
    if by_objects[objects].is_empty() { continue }
    if tried == max_tries { break }
    (found, tries) =
      find_in_group(targets, by_objects[objects], source, max_tries - tried, edit rng)
    tried += tries
    if found is some(position) { return (Place { objects, position }, tried) }
  }

  (none, tried)
}

// Tries a group's targets in turn. The start is random, so that the next pass tries other pairs.
fn find_in_group(
  targets: [Candidate],
  group: [Size],
  source: Bitmap,
  max_tries: Size,
  edit rng: random.Rng,
) -> (Size?, Int) {
  require not group.is_empty()
  claim 0 <= result.1 <= max_tries
  claim Bitmap.overlaps.calls.size == result.1
  claim if result.0 is some(position) {
    result.1 >= 1 and not targets[group[position]].occupied.overlaps(source)
  }

  start = rng.below(group.size)
  tries = min(max_tries, group.size)
  for tried in 0..tries {
    position = wrap(start + tried, group.size)
    if not targets[group[position]].occupied.overlaps(source) { return (position, tried + 1) }
  }

  (none, tries)
}

// This is `position % size` for a position under twice the size, without the division.
fn wrap(position: Int, size: Int) -> Int {
  if position < size { position } else { position - size }
}
