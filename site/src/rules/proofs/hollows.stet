// What the steps of finding hollows keep track of.
part of hollows

// Whether stroke i is the wall of a hollow that has all that its box encloses.
spec fn have_one_for(hollows: [Hollow], i: Int, boxes: [Bounds]) -> Bool {
  any hollow in hollows {
    hollow.walls == [i] and boxes.get(i) == hollow.bounds and hollow.has_enclosed(boxes)
  }
}

spec fn Hollow.has_enclosed(self, boxes: [Bounds]) -> Bool {
  every i, box in boxes {
    if box.left <= box.right and box.bottom <= box.top and @bounds.encloses(box) { @strokes.has(i) }
  }
}
