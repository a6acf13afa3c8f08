// Large objects, which take whole pages and are never meshed.
part of memory

// Creates an object in consecutive pages, each with a frame to itself, whose bytes may be anything.
// Returns none if the page numbers are used up.
pub fn Memory.map_large(edit self, page_count: Size) -> Address? {
  proved require @is_valid() and page_count >= 1
  claim @is_valid() and @stays_open(old self)
  claim if result is some(address) {
    @has_added(old self, address) and @size_at(address) == page_count * page_size
  } else {
    @keeps_all(old self)
  }

  claim @empties_no_page(old self)
  claim @over_limit() <= (old self).over_limit()
  claim @pages_left() > (old self).pages_left() - 2 * page_count
  claim if (old self).can_reuse(page_count) {
    result is not none and @pages_left() == (old self).pages_left()
  }

  claim if result is none {
    (old self).pages_left() < 2 * page_count and identical(self, old self)
  }

  first = try @reserve_run(page_count)
  spec before = self
  for number in Int(first)..Int(first) + page_count {
    invariant @frames_are_valid() and @roles_are_valid() and @keeps_bytes(before)
    invariant identical(@slots, before.slots) and identical(@runs, before.runs)
    invariant @over_limit() <= before.over_limit()
    invariant every page: Int {
      if Int(first) <= page < number {
        @is_large(page) and @first_at(page) == Int(first)
      } else {
        @keeps_page(before, page) and @entry_at(page) == before.entry_at(page)
      }
    }

    @map(PageId(number), page_size, 0, :large, proof_only(Int(first)))
  }

  @link(first).page_count = u32(page_count)
  @slots[Int(first)].objects.add(0)
  proof contents_are_kept(old self, self)
  Address(Int(first) * page_size)
}

pub fn Memory.unmap_large(edit self, object: Object) {
  proved require @is_valid() and @is_current(object) and object.entry.role == :large
  claim @is_valid() and @stays_open(old self)
  claim @has_removed(old self, object.address)
  claim @empties_no_page(old self)
  claim @is_trimmed(@frames_held() + spare_allowance)
  claim @over_limit() <= 0 and ((old self).over_limit() > 0 or @has_paid_for_moves(old self))
  claim @can_reuse((old self).size_at(object.address) / page_size)

  first = object.page()
  page_count = @link(first).page_count
  spec before = self
  for number in Int(first)..Int(first) + page_count {
    invariant @frames_are_valid() and @roles_are_valid() and @slots_are_valid()
    invariant identical(@runs, before.runs) and @keeps_bytes(before) and @has_only_released(before)
    invariant every page: Int {
      if Int(first) <= page < number {
        not @is_mapped(page)
      } else {
        @keeps_page(before, page)
          and @entry_at(page) == before.entry_at(page)
          and @slots.get(page) == before.slots.get(page)
      }
    }

    @unmap(PageId(number))
  }

  @runs.release(u32(Int(first)), page_count)
  proof contents_are_kept(old self, self)
  @limit_spare()
}
