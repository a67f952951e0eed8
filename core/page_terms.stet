// The terms that `fit`'s claims are written in. They go by the caller's options, and use none of
// the code in sheet.stet or fitting.stet.

part of squeeze

spec fn has_to_fit(axis: Axis, axes: Axes) -> Bool {
  axes != if axis == :x { :height_only } else { :width_only }
}

spec fn is_on_page(diagram: Diagram, page: Rect, axes: Axes) -> Bool {
  (if has_to_fit(:x, axes) { lies_between(diagram, :x, page.left, page.right) })
    and if has_to_fit(:y, axes) { lies_between(diagram, :y, page.top, page.bottom) }
}

spec fn excess(diagram: Diagram, page: Rect, axes: Axes, axis: Axis) -> Int {
  bounds = diagram.bounds() else return 0
  if has_to_fit(axis, axes) { max(0, bounds.size(axis) - page.size(axis)) } else { 0 }
}

spec fn is_too_large(diagram: Diagram, page: Rect, axes: Axes) -> Bool {
  excess(diagram, page, axes, :x) > 0 or excess(diagram, page, axes, :y) > 0
}

spec fn has_chain_if_over(diagram: Diagram, axis: Axis, over: Int, chain: [Link]) -> Bool {
  if over > 0 { is_tight_chain(diagram, axis, chain) } else { chain.is_empty() }
}
