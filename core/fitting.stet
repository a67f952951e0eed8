// The steps that `fit` takes.

part of squeeze

// Takes each axis once, in the sheet's order or else in the other, and squeezes it no more than it
// takes. Returns none if neither order makes the drawing small enough.
fn squeezed(before: Checked, sheet: Sheet, may_grow: Bool) -> Diagram? fails NoRoom {
  claim every start: Diagram {
    if succeeds and result is some(after) and keeps_parts(start, before.diagram) {
      keeps_parts(start, after)
    }
  }

  claim if not may_grow {
    succeeds and if sheet.holds(before.diagram) { result == before.diagram }
  }

  if not may_grow and sheet.has_room_for(before.diagram) { return before.diagram }

  slider = started(before, may_grow)
  if squeezed_in_order(slider, sheet.page, sheet.axes) is some(after) { return after }
  if sheet.axes.size == 1 {
    none
  } else {
    squeezed_in_order(slider, sheet.page, sheet.axes.reversed())
  }
}

fn squeezed_in_order(take slider: Slider, page: Rect, axes: [Axis]) -> Diagram? {
  for axis in axes {
    if not slider.shrink_to(axis, page.size(axis)) { return none }
  }

  slider.finish()
}

// Compacts in whichever order suits the page better. A tie goes to the options' order.
fn best_compacted(diagram: Diagram, sheet: Sheet, options: Options) -> Compacted
    fails Malformed | NoRoom {
  proved require sheet.axes == in_order(options.axes)
  claim if succeeds { keeps_parts(diagram, result.diagram) }
  claim if succeeds and sheet.axes.has(:x) {
    is_tight_chain(result.diagram, :x, result.width_chain)
  }

  claim if succeeds and sheet.axes.has(:y) {
    is_tight_chain(result.diagram, :y, result.height_chain)
  }

  claim if Checked(diagram) returns tidy {
    if options.keep_tight_spots or is_valid(tidy.diagram) {
      succeeds and stays_within(diagram, result.diagram)
    }
  }

  claim if succeeds and not sheet.has_room_for(result.diagram) {
    not sheet.has_room_for(compact(diagram, options).diagram)
      and if other_order(options.axes) is some(axes) {
        not sheet.has_room_for(compact(diagram, Options { ..options, axes }).diagram)
      }
  }

  first = compact(diagram, options)
  axes = other_order(options.axes) else return first
  second = compact(diagram, Options { ..options, axes })
  if sheet.misfit(second.diagram) < sheet.misfit(first.diagram) { second } else { first }
}

fn other_order(axes: Axes) -> Axes? {
  match axes {
    :width_first => :height_first
    :height_first => :width_first
    :width_only | :height_only => none
  }
}

fn too_large(compacted: Compacted, sheet: Sheet) -> Fitted {
  width_over = sheet.overrun(compacted.diagram, :x)
  height_over = sheet.overrun(compacted.diagram, :y)
  Fitted {
    diagram: compacted.diagram,
    fits: false,
    width_over,
    height_over,
    width_chain: if width_over > 0 { compacted.width_chain } else { [] },
    height_chain: if height_over > 0 { compacted.height_chain } else { [] },
  }
}
