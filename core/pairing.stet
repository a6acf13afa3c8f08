// Searches for a frame that can take in another of its size class. It looks only at their bitmaps.
import random
import ./bitmap { Bitmap }
import ./groups { Group, Groups }
import ./memory { FrameId }

pub data Candidate { frame: FrameId, occupied: Bitmap }

// Tries the emptiest targets first, since they're the likeliest to fit, and so fuller ones get only
// the tries that are left. Removes and returns one that doesn't overlap the source, and says how
// many were tried.
pub fn take_target(
  edit targets: Groups<Candidate>,
  source: Bitmap,
  slots: Size,
  max_tries: Size,
  edit rng: random.Rng,
) -> (Candidate?, Int) {
  claim 0 <= result.1 <= max_tries
  claim Bitmap.overlaps.calls.size == result.1
  claim if result.0 is some(target) { result.1 >= 1 and not target.occupied.overlaps(source) }
  claim targets.size == old targets.size - Int(result.0 is not none)

  // The sources come fullest first, so the targets were no sparser when they were listed. One with
  // more than `most` objects has no room for the source.
  fewest = source.count()
  most = slots - fewest
  if most < fewest { return (none, 0) }
  group_count = most - fewest + 1

  // Unless the first group offers a choice, each pass would try much the same pairs. So now and
  // then the search starts at another, which costs under one try on average.
  is_detour = targets.with_objects(fewest).size <= max_tries and rng.below(max_tries + 1) == 0
  start = if is_detour { rng.below(group_count) } else { 0 }

  var tried = 0
  for step in 0..group_count {
    objects = fewest + wrap(start + step, group_count)
    group = targets.with_objects(objects)
    if group.size == 0 { continue }
    if tried == max_tries { break }
    (found, tries) = find_in_group(group, source, max_tries - tried, edit rng)
    tried += tries
    if found is some(position) { return (targets.swap_remove(objects, position), tried) }
  }

  (none, tried)
}

// Tries a group's targets in turn. The start is random, so that the next pass tries other pairs.
fn find_in_group(
  group: Group<Candidate>,
  source: Bitmap,
  max_tries: Size,
  edit rng: random.Rng,
) -> (Size?, Int) {
  require group.size > 0
  claim 0 <= result.1 <= max_tries
  claim Bitmap.overlaps.calls.size == result.1
  claim if result.0 is some(position) {
    result.1 >= 1 and not group.at(position).occupied.overlaps(source)
  }

  start = rng.below(group.size)
  tries = min(max_tries, group.size)
  for tried in 0..tries {
    position = wrap(start + tried, group.size)
    if not group.at(position).occupied.overlaps(source) { return (position, tried + 1) }
  }

  (none, tries)
}

// This is `position % size` for a position under twice the size, without the division.
fn wrap(position: Int, size: Int) -> Int {
  if position < size { position } else { position - size }
}
