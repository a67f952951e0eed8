// Calls and checks that several files of tests share.

import squeeze { Box, Diagram, Link, NoRoom, Point, Rect, open_room, spread, tight_spots }
import ../models/guarantees { expect_clearances, expect_no_tighter, expect_same_structure }
import ../models/plain { Outcome, is_occupied, is_real, names_box, widen_room }

// Returns the drawing that `compact` and `fit` start from, or none if it can't be spread.
pub fn started(before: Diagram, keep_tight_spots: Bool) -> Diagram? {
  if keep_tight_spots {
    before
  } else {
    spread(before) catch NoRoom.conflict(_) { none }
  }
}

// Returns the lengths that a chain or a conflict puts down to arrowheads.
pub fn arrowheads(links: [Link]) -> List<Int> {
  links.filter(link => link.reason == :arrowhead).map(link => link.least)
}

// A conflict is only real if the diagram calls for its links, and they go round a loop that gains.
pub fn expect_real_conflict(conflict: [Link], outcomes: [Outcome]) {
  if outcomes.all(outcome => outcome is :widened(_)) {
    panic("there was room, but it said: {conflict}")
  }

  expect outcomes.any(
    outcome => outcome is :stuck(wanted) and conflict.all(link => is_real(link, wanted))
  )
  expect conflict.sum(link => link.least) > 0
  for at, link in conflict { expect link.to == conflict[(at + 1) % conflict.size].from }
}

// Calls `open_room`, and holds its answer or its refusal to the plain version's, and to the spec.
pub fn expect_room(before: Diagram, at: Point, width: Int, height: Int) -> Diagram? {
  if is_occupied(before, at) {
    expect open_room(before, at, width, height) fails :occupied
    return none
  }

  expected = widen_room(before, at, width, height)
  opened = open_room(before, at, width, height) catch NoRoom.conflict(links) {
    expect_real_conflict(links, expected)
    return none
  }

  expect expected.any(outcome => {
    outcome is :widened(same)
      and opened.boxes.map(box => box.rect) == same.boxes.map(box => box.rect)
      and opened.wires == same.wires
  })

  room = opened.boxes[before.boxes.size]
  expect room == Box.solid(Rect(room.rect.left, room.rect.top, width, height))
  for index, box in before.boxes {
    expect opened.boxes[index].rect.encloses(room.rect) == box.rect.encloses(Rect.between(at, at))
  }

  after = Diagram { ..opened, boxes: opened.boxes[..before.boxes.size] }
  expect_same_structure(before, after)
  expect_no_tighter(before, after)

  was_valid = tight_spots(before).is_empty()
  for spot in tight_spots(opened) {
    expect not was_valid and not names_box(spot.link, before.boxes.size)
  }

  if was_valid { expect_clearances(opened, opened) }
  opened
}
