// Finds the vertices that trimming hurt most.

// `lost` is the part of the vertex's original weight that belonged to dropped bones.
pub data Loss { vertex: Int, lost: F32 }

pub fn worst(lost_by_vertex: [F32], count: Size) -> List<Loss> {
  if count == 0 { return [] }

  // Once the heap is full, most vertices are passed over with one comparison.
  var worst = Heap<Loss>(), to_beat = F32(0)
  for vertex, lost in lost_by_vertex {
    if lost <= to_beat { continue }
    worst.push(Loss { vertex, lost }, is_milder)
    if worst.size > count { worst.pop(is_milder) }
    if worst.size == count and worst.peek() is some(mildest) { to_beat = mildest.lost }
  }

  var losses = worst.into_list()
  losses.sort_with((a, b) => is_milder(b, a))
  losses
}

fn is_milder(a: Loss, b: Loss) -> Bool { (a.lost, b.vertex) < (b.lost, a.vertex) }
