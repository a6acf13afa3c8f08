// A meshing pass, which can be put aside after any unit of its work. A unit deals with one frame or
// one block.
//
// The pass takes one size class at a time. It lists the class's open frames. Then, starting with
// the fullest, each tries some of the targets that have been kept so far, and becomes one itself if
// it fits none. So the sparser of a pair is the one that's copied, and one frame can take in many
// others. After the last class, the pass gives spare memory back.
//
// Anything may have happened to a frame since the pass last saw it. So what the pass remembers is
// only a hint, and it looks at both frames again before a merge. No other call has to keep it up to
// date.
part pass_rules

import random
import ./bitmap { Bitmap }
import ./groups { Groups }
import ./memory { FrameId, Memory, max_shrink_bytes, max_untrimmed_bytes }
import ./open_frames { OpenFrames }
import ./pairing { Candidate }
import ./size_class { SizeClass, class_count, page_size }

// A unit starts to fetch the tables for the frame that comes this many units later.
const prefetch_distance = 8

// What one meshing pass did.
pub data MeshReport { pairs_tried: Int, frames_released: Int, bytes_copied: Int }

pub type Pass {
  classes_done: Size = 0,
  // How much of each class's open list is still to be listed. These start as the lists' sizes, so
  // later frames can't make the pass longer.
  unlisted: List<Size>,
  sources: Groups<FrameId> = Groups.new(),
  targets: Groups<Candidate> = Groups.new(),
  // The most blocks that it may still drop. That's limited from the start too.
  drops_left: Size,
}
  claim @classes_done <= class_count

pub fn Pass.new(memory: Memory, open: OpenFrames) -> Pass {
  proved require memory.is_valid()
  claim result.turns_left() == open.below(class_count).size and result.will_trim(memory)
  claim result.units_left()
    == 3 * result.turns_left() + class_count + memory.frames_held() + memory.spare_count()

  unlisted = List<Size>.filled_by(class_count, class => open.of_class(u8(class)).size)
  proof sizes_add_up(open, unlisted, class_count)
  Pass { unlisted, drops_left: memory.frame_count() + memory.spare_count() }
}

pub fn Pass.is_finished(self) -> Bool { @classes_done == class_count and @drops_left == 0 }

// Does up to `budget` units of work, each of which tries at most `tries` pairs.
pub simd fn Pass.run(
  edit self,
  edit memory: Memory,
  edit open: OpenFrames,
  edit rng: random.Rng,
  budget: Size,
  tries: Size,
) -> MeshReport {
  proved require memory.is_valid() and lists_open_homes(open, memory)
  claim memory.is_valid() and lists_open_homes(open, memory)
  claim is_rearranged(memory, old memory, result.frames_released)
  claim pairs_searched() == result.pairs_tried
  claim is_within(result, (old self).turns_left() - @turns_left(), budget, tries)
  claim 0
    <= memory.bytes_moved() - (old memory).bytes_moved()
    <= budget * page_size + max_shrink_bytes
  claim @is_finished() or 0 < @units_left() <= (old self).units_left() - budget
  claim if (old self).will_trim(old memory) { @will_trim(memory) }

  var report = MeshReport { pairs_tried: 0, frames_released: 0, bytes_copied: 0 }
  for done in 0..budget {
    invariant memory.is_valid() and lists_open_homes(open, memory)
    invariant is_rearranged(memory, old memory, report.frames_released)
    invariant pairs_searched() == report.pairs_tried
    invariant is_within(report, (old self).turns_left() - @turns_left(), done, tries)
    invariant 0
      <= memory.bytes_moved() - (old memory).bytes_moved()
      <= done * page_size + if @is_finished() { max_shrink_bytes } else { 0 }
    invariant @units_left() <= (old self).units_left() - done
    invariant if (old self).will_trim(old memory) { @will_trim(memory) }

    if @is_finished() { break }
    if @classes_done == class_count {
      @give_back(edit memory)
    } else if @unlisted[@classes_done] > 0 {
      @list_frame(memory, open)
    } else if @sources.pop_fullest() is some(source) {
      (found, tried) = @match_source(source, memory, tries, edit rng)
      report.pairs_tried += tried
      target = found else continue
      report.bytes_copied += merge(edit memory, edit open, @class(), source, target)
      report.frames_released += 1
    } else if @targets.pop_fullest() is none {
      // The targets are forgotten one at a time, since freeing them all could take long.
      @finish_class(memory)
    }
  }

  report
}

// Returns a budget that's enough to finish the pass.
pub fn Pass.work_left(self) -> Size {
  claim result == @units_left()

  frames = 3 * @unlisted.sum() + 2 * @sources.size + @targets.size
  frames + (class_count - @classes_done) + @drops_left
}

fn Pass.class(self) -> SizeClass { u8(@classes_done) }

// A frame only ever moves toward the front of its open list, so going backward misses none that has
// stayed open. It may list one twice.
fn Pass.list_frame(edit self, memory: Memory, open: OpenFrames) {
  claim @units_left() < (old self).units_left()
  claim 0 <= (old self).turns_left() - @turns_left() <= 1

  @unlisted[@classes_done] -= 1
  homes = open.of_class(@class())
  position = @unlisted[@classes_done]
  if homes.get(position - prefetch_distance) is some(later) { memory.prefetch_home(later) }
  home = homes.get(position) else return
  occupied = size_class.slot_starts(@class()).without(memory.vacant(home))
  @sources.add(occupied.count(), memory.frame_of(home))
}

// Returns the frame that a source should be merged into, and how many pairs were tried.
fn Pass.match_source(
  edit self,
  source: FrameId,
  memory: Memory,
  max_tries: Size,
  edit rng: random.Rng,
) -> (FrameId?, Int) {
  claim 0 <= result.1 <= max_tries and pairs_searched() == result.1
  claim @targets.size <= old @targets.size + 1
  claim if result.0 is some(target) {
    result.1 >= 1
      and memory.can_merge(Int(source), Int(target))
      and memory.frame_class(Int(target)) == @classes_done
  }

  if @sources.upcoming(prefetch_distance) is some(later) { memory.prefetch_frame(later) }
  moved = memory.occupied_if_open(source, @class()) else return (none, 0)
  slots = size_class.slot_starts(@class()).count()
  var tried = 0
  loop {
    invariant 0 <= tried <= max_tries and pairs_searched() == tried
    invariant @targets.size <= old @targets.size
    decreases max_tries - tried

    (found, tries) = pairing.take_target(edit @targets, moved, slots, max_tries - tried, edit rng)
    tried += tries
    target = found else break

    // A merge nearly always follows, so its bytes are fetched while the target is looked up.
    memory.prefetch_slots(memory.home(source), moved)
    memory.prefetch_frame(target.frame)
    occupied = memory.occupied_if_open(target.frame, @class()) else continue
    if target.frame == source { continue }
    if not occupied.overlaps(moved) {
      memory.prefetch_slots(memory.home(target.frame), moved)
      @keep_target(target.frame, occupied.union(moved))
      return (target.frame, tried)
    }

    @keep_target(target.frame, occupied)
  }

  @keep_target(source, moved)
  (none, tried)
}

fn Pass.keep_target(edit self, frame: FrameId, occupied: Bitmap) {
  @targets.add(occupied.count(), Candidate { frame, occupied })
}

fn Pass.finish_class(edit self, memory: Memory) {
  proved require memory.is_valid() and @classes_done < class_count
  claim @units_left() < (old self).units_left()
  claim if (old self).will_trim(memory) { @will_trim(memory) }

  @classes_done += 1
  if @classes_done < class_count { return }

  // A pass is run to win memory back, so it leaves only a little spare.
  @drops_left = min(@drops_left, memory.excess(memory.frame_count() / 16))
}

fn Pass.give_back(edit self, edit memory: Memory) {
  proved require memory.is_valid()

  @drops_left -= 1

  // New frames may have taken the spare blocks since they were counted.
  if memory.spare_count() > 0 { memory.drop_block() } else { @drops_left = 0 }
  if @drops_left == 0 { memory.shrink_to_fit() }
}

// Returns the number of bytes copied.
fn merge(
  edit memory: Memory,
  edit open: OpenFrames,
  class: SizeClass,
  source: FrameId,
  target: FrameId,
) -> Int {
  proved require memory.is_valid() and lists_open_homes(open, memory)
  proved require memory.can_merge(Int(source), Int(target))
    and memory.frame_class(Int(target)) == class
  claim memory.is_valid() and lists_open_homes(open, memory)
  claim memory.keeps_all(old memory) and memory.empties_no_page(old memory)
  claim open.differs_only_in(old open, class)
  claim memory.has_merged(old memory, Int(source), Int(target))

  old_home = memory.home(target)
  open.remove_released(class, memory.home(source))
  bytes_copied = memory.merge(source, target)
  home = memory.home(target)
  open.rename(class, old_home, home)
  prove every page in open.of_class(class) { page == home or memory.open_class(Int(page)) == class }

  prove every other: SizeClass {
    every page in open.of_class(other) { other == class or memory.open_class(Int(page)) == other }
  }

  if memory.role(home) == :full_home { open.remove(class, home) }
  bytes_copied
}
