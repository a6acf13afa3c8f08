// The frames of each size class that have a vacant slot. Adding or removing one takes constant
// time.
import ./memory { FrameId }
import ./size_class { SizeClass, class_count }

pub type OpenFrames {
  by_class: List<List<FrameId>>,
  // Where each open frame is in its class's list, by the frame's number.
  positions: List<u32>,
}

pub fn OpenFrames.new() -> OpenFrames {
  OpenFrames { by_class: List.filled(class_count, List<FrameId>()), positions: [] }
}

pub fn OpenFrames.of_class(self, class: SizeClass) -> [FrameId] { @by_class[class] }

pub fn OpenFrames.add(edit self, class: SizeClass, frame: FrameId) {
  @positions.grow_to(Int(frame) + 1, 0)
  @positions[Int(frame)] = u32(@by_class[class].size)
  @by_class[class].push(frame)
}

pub fn OpenFrames.remove(edit self, class: SizeClass, frame: FrameId) {
  edit frames = @by_class[class]
  position = @positions[Int(frame)]
  if frames.swap_remove(position) != frame { panic("only an open frame is removed") }
  if frames.get(position) is some(moved) { @positions[Int(moved)] = position }
}
