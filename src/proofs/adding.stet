// Why the draft has exactly one node for each listed name, with the marks that the list gives it.

part of draft

spec fn Draft.label_of(self, node: Int) -> [u8] {
  DraftNode { label_start, label_size, .. } = @nodes.get(node) else return []
  if label_start + label_size > @labels.size {
    []
  } else {
    @labels[label_start..label_start + label_size]
  }
}

spec fn is_sketch_for(sketch: u32?, parent: Int, name: [u8]) -> Bool {
  parent == root or name.size < min_sketched_size or sketch == sketch_for(name)
}

spec fn Draft.is_named(self, node: Int) -> Bool {
  0 < node < min(@nodes.size, @names.size)
    and @nodes[node].parent < node
    and is_label(@label_of(node))
    and @nodes[node].key == key_for(@label_of(node))
    and @names[node] == joined(folded(@label_of(node)), @names[@nodes[node].parent])
    and is_sketch_for(@nodes[node].sketch, @nodes[node].parent, @names[node])
}

spec fn Draft.has_names(self) -> Bool {
  opaque

  claim if result {
    @names.size == @nodes.size and @names.size > 0 and @names[root].is_empty()
  }

  @names.size == @nodes.size
    and @names.size > 0
    and @names[root].is_empty()
    and @nodes[root].label_start == 0
    and @nodes[root].label_size == 0
    and (every node in 1..@nodes.size { @is_named(node) })
    and every j in 0..@names.size {
      every i in 0..j { @names[i] != @names[j] }
    }
}

spec fn Draft.has_every_entry(self) -> Bool {
  every entry in @list { @names.has(entry.name) }
}

spec fn Draft.has_all_marks(self) -> Bool {
  @names.size == @nodes.size
    and every node in 0..@nodes.size { @nodes[node].marks == both_marks_of(@list, @names[node]) }
}

// More entries may be added.
pub spec fn Draft.is_open(self) -> Bool {
  @has_names()
    and @has_slots(@nodes.size)
    and @has_every_entry()
    and @has_all_marks()
    and has_no_short_exception(@list)
}

// Whether a search from `home` passes `slot` on its way to `end`.
spec fn is_on_the_way(home: Int, slot: Int, end: Int) -> Bool {
  if home <= end { home <= slot < end } else { slot >= home or slot < end }
}

spec fn home_of(parent: Size, label: [u8], slot_count: Size) -> Int {
  opaque
  if label.size > Size.max_items() { 0 } else { home_slot(parent, label, slot_count) }
}

spec fn is_reached(slots: [Size], home: Int, end: Int) -> Bool {
  every slot in 0..slots.size {
    if is_on_the_way(home, slot, end) { slots[slot] != root }
  }
}

spec fn Draft.has_slot_for(self, node: Int) -> Bool {
  0 <= node < @nodes.size and any slot in 0..@slots.size {
    @slots[slot] == node
      and is_reached(@slots, home_of(@nodes[node].parent, @label_of(node), @slots.size), slot)
  }
}

// The table has just the nodes before `end`.
spec fn Draft.has_slots(self, end: Int) -> Bool {
  @slots.size > 0
    and (every node in @slots { node < end })
    and every node in 1..end { @has_slot_for(node) }
}

spec fn Draft.is_child(self, node: Int, parent: Size, label: [u8]) -> Bool {
  root < node < @nodes.size and @nodes[node].parent == parent and @label_of(node) == label
}

spec fn Draft.is_not_before(self, end: Int, parent: Size, label: [u8]) -> Bool {
  every slot in 0..@slots.size {
    if is_on_the_way(home_of(parent, label, @slots.size), slot, end) {
      @slots[slot] != root and not @is_child(@slots[slot], parent, label)
    }
  }
}

spec fn Draft.is_slot_of(self, slot: Int, parent: Size, label: [u8]) -> Bool {
  0 <= slot < @slots.size
    and @is_not_before(slot, parent, label)
    and (@slots[slot] == root or @is_child(@slots[slot], parent, label))
}

// Only marks and slots may differ.
spec fn Draft.has_places_of(self, before: Draft) -> Bool {
  @names == before.names
    and @labels == before.labels
    and @nodes.size == before.nodes.size
    and every node in 0..@nodes.size {
      @nodes[node] == DraftNode { ..before.nodes[node], marks: @nodes[node].marks }
    }
}

proof fn reading_a_label(name: [u8], start: Int, end: Int) {
  require is_made_of_labels(name)
    and names.has_allowed_bytes(name)
    and has_part_at(name, start, end)
  claim is_label(name[start..end])
  claim folded(name)[start..]
    == joined(folded(name[start..end]), folded(name)[min(end + 1, name.size)..])
}

proof fn naming(draft: Draft, node: Int) {
  require draft.has_names() and root < node < draft.nodes.size
  claim draft.is_named(node) and is_part(folded(draft.label_of(node)))
  claim parent_of(draft.names[node]) == draft.names[draft.nodes[node].parent]
  claim names.first_part(draft.names[node]) == folded(draft.label_of(node))
}

proof fn marking_a_node(before: Draft, draft: Draft, node: Size, kind: Kind, section: Section) {
  require before.is_open()
    and draft.has_places_of(before)
    and draft.slots == before.slots
    and node < before.nodes.size

  spec added = Listed { section, kind, name: before.names[node] }
  spec marks = before.nodes[node].marks

  require draft.list == before.list + [added] and has_no_short_exception([added])
  require every other in 0..draft.nodes.size {
    draft.nodes[other].marks
      == if other == node {
        BothMarks {
          all: marked(marks.all, kind),
          registry: if section is :registry {
            marked(marks.registry, kind)
          } else {
            marks.registry
          },
        }
      } else {
        before.nodes[other].marks
      }
  }

  claim draft.is_open()
}

proof fn labels_fold_apart(a: [u8], b: [u8]) {
  require is_label(a) and is_label(b) and folded(a) == folded(b)
  claim a == b
}

proof fn looking_up(draft: Draft, parent: Size, label: [u8], slot: Int) {
  require draft.is_open()
    and parent < draft.nodes.size
    and is_label(label)
    and draft.is_slot_of(slot, parent, label)

  spec name = joined(folded(label), draft.names[parent])
  claim if draft.slots[slot] == root {
    not draft.names.has(name)
  } else {
    draft.names[draft.slots[slot]] == name
  }

  if draft.slots[slot] != root { return }

  joined_comes_apart(folded(label), draft.names[parent])
  prove every node in 1..draft.nodes.size { draft.names[node] != name } by {
    naming(draft, node)
    labels_fold_apart(draft.label_of(node), label)
  }
}

proof fn filling_a_slot(before: Draft, draft: Draft, node: Size, slot: Int) {
  require before.has_slots(node) and root < node < draft.nodes.size and node <= before.nodes.size
  require before.is_slot_of(slot, draft.nodes[node].parent, draft.label_of(node))
    and before.slots[slot] == root
  require draft.slots == before.slots.with_item_at(slot, node)
  require every other in 1..node {
    draft.is_child(other, before.nodes[other].parent, before.label_of(other))
  }

  claim draft.has_slots(node + 1)
}

proof fn adding_a_node(before: Draft, draft: Draft, parent: Size, label: [u8], slot: Int) {
  require before.is_open() and parent < before.nodes.size and is_label(label)

  spec node = before.nodes.size
  spec name = joined(folded(label), before.names[parent])

  require before.is_slot_of(slot, parent, label)
    and before.slots[slot] == root
    and not before.names.has(name)
  require draft.slots == before.slots.with_item_at(slot, node) and draft.list == before.list
  require draft.labels == before.labels + label and draft.names == before.names + [name]
  require draft.nodes.size == node + 1 and before.nodes.is_prefix_of(draft.nodes)
  require draft.is_child(node, parent, label) and draft.nodes[node].marks == BothMarks {}
  require is_sketch_for(draft.nodes[node].sketch, parent, name)
  require draft.nodes[node].key == key_for(label)

  claim draft.is_open()

  prove every other in 1..node { draft.label_of(other) == before.label_of(other) }

  filling_a_slot(before, draft, node, slot)
}
