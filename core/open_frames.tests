type Step = add | remove_last | remove(u8) | rename(u8)

test "the open frames agree with a plain list" (steps: List<Step>) {
  var open = OpenFrames.new(), plain = List<PageId>()
  for number, step in steps {
    match step {
      :add => {
        open.add_new(3, PageId(number))
        plain.push(PageId(number))
      }
      _ if plain.is_empty() => {}
      :remove_last => {
        open.remove_last(3)
        plain.pop()
      }
      :remove(pick) => open.remove(3, plain.swap_remove(pick % plain.size))
      :rename(pick) => {
        // As in a merge, the new home is that of a frame which has been released.
        open.add_new(3, PageId(number))
        open.remove_released(3, PageId(number))
        open.rename(3, replace(edit plain[pick % plain.size], PageId(number)), PageId(number))
      }
    }

    expect open.of_class(3) == plain
  }
}
