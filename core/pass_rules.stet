// The terms that a Pass's claims use.
part of pass

// Says whether each class's list has only the open homes of that class.
pub spec fn lists_open_homes(open: OpenFrames, memory: Memory) -> Bool {
  every class: SizeClass {
    every home in open.of_class(class) { memory.open_class(Int(home)) == class }
  }
}

// Counts the pairs that a call's searches have compared. Each one claims that its count is exact.
pub spec fn pairs_searched() -> Int { pairing.take_target.calls.sum(call => call.result?.1 else 0) }

// Returns the most frames that may still get their tries.
pub spec fn Pass.turns_left(self) -> Int { @unlisted.sum() + @sources.size }

// Returns the most units of work that may be left. A frame is listed, matched and forgotten.
pub spec fn Pass.units_left(self) -> Int {
  frames = 3 * @unlisted.sum() + 2 * @sources.size + @targets.size
  frames + (class_count - @classes_done) + @drops_left
}

// Says whether the pass may drop enough blocks to leave under a sixteenth spare, plus what
// trimming may leave.
pub spec fn Pass.will_trim(self, memory: Memory) -> Bool {
  if @classes_done < class_count {
    memory.frames_held() + memory.spare_count() <= @drops_left
  } else {
    memory.spare_count() - @drops_left < memory.frames_held() / 16 + max_untrimmed_bytes / page_size
  }
}

// Says whether a report is of no more than this many frames' turns, and they're within a budget.
pub spec fn is_within(report: MeshReport, turns: Int, budget: Int, tries: Int) -> Bool {
  0 <= report.frames_released <= turns <= budget
    and report.frames_released <= report.pairs_tried <= tries * turns
}

// Says whether some frames have been released, and the objects and pages are as they were.
pub spec fn is_rearranged(memory: Memory, before: Memory, released: Int) -> Bool {
  memory.keeps_all(before)
    and memory.empties_no_page(before)
    and memory.pages_left() == before.pages_left()
    and memory.frames_held() == before.frames_held() - released
    and memory.spare_count() <= before.spare_count() + released
}

proof fn sizes_add_up(open: OpenFrames, sizes: [Size], count: Int) {
  require 0 <= count <= class_count, sizes.size == class_count
  require every class: SizeClass { sizes[class] == open.of_class(class).size }
  claim sizes[..count].sum() == open.below(count).size

  if count > 0 { sizes_add_up(open, sizes, count - 1) }
}
