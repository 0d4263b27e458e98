// The slots that are about to begin or end, in the order in which they will.
import ./clock { Slot }
import ./directory { RadioId }

// The start or the end of one radio's slot.
pub data SlotEdge { time: Duration, begins: Bool, id: RadioId, slot: Slot }

pub type Timeline { edges: Heap<SlotEdge> }

pub fn Timeline.new() -> Timeline { Timeline { edges: Heap() } }

pub fn Timeline.add(edit self, edge: SlotEdge) { @edges.push(edge, comes_first) }

pub fn Timeline.take_next(edit self) -> SlotEdge? { @edges.pop(comes_first) }

// At the same instant ends come first, so slots that only touch don't overlap.
fn comes_first(a: SlotEdge, b: SlotEdge) -> Bool {
  (a.time, a.begins, a.id) < (b.time, b.begins, b.id)
}

test "edges go by time, then ends before starts, and then by radio" {
  in_order = [(1s, true, 2), (2s, false, 1), (2s, true, 0), (2s, true, 2)].map(
    ((time, begins, id)) => SlotEdge { time, begins, id, slot: 1 }
  )

  var timeline = Timeline()
  for edge in reverse in_order { timeline.add(edge) }
  for edge in in_order { expect timeline.take_next() == edge }
  expect timeline.take_next() is none
}
