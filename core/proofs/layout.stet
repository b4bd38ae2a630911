// Why each slot below the variables is part of exactly one object.

part of layout

spec fn head_in(shape: Shape, object: Int) -> Int {
  opaque

  claim if shape.first <= object < shape.end {
    shape.first_slot <= result and result + shape.stride <= end_slot(shape)
  }

  shape.first_slot + (object - shape.first) * shape.stride
}

spec fn owner_in(shape: Shape, slot: Int) -> Int {
  shape.first + (slot - shape.first_slot) / shape.stride
}

spec fn find_owner(layout: Layout, slot: Int) -> Int {
  opaque
  kind = layout.shapes.find_where(shape => slot < end_slot(shape)) else return layout.objects
  owner_in(layout.shapes[kind], slot)
}

proof fn heads_rise(shape: Shape, earlier: Int, later: Int) {
  claim if earlier < later {
    head_in(shape, earlier) + shape.stride <= head_in(shape, later)
  }
}

proof fn is_in_its_kind(layout: Layout, object: Int) {
  require 0 <= object < layout.objects

  shape = layout.shapes[layout.kind_of(object)]
  claim layout.head(object) == head_in(shape, object) and end_slot(shape) <= layout.first_variable()
}

proof fn has_an_owner(layout: Layout, slot: Int) {
  require slot >= 0

  object = find_owner(layout, slot)
  claim if slot < layout.first_variable() {
    0 <= object < layout.objects and layout.head(object) <= slot < layout.end(object)
  } else {
    object == layout.objects
  }
}

proof fn are_apart(layout: Layout, earlier: Int, later: Int) {
  claim if 0 <= earlier < later < layout.objects { layout.end(earlier) <= layout.head(later) }

  if not (0 <= earlier < later < layout.objects) { return }
  heads_rise(layout.shapes[layout.kind_of(earlier)], earlier, later)
}
