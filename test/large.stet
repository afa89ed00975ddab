// Packs large meshes in a built program, which has the vector code and the threads that the other
// tests don't use, and checks each rule on the result.

import bonetrim {
  Batch, BonesPerVertex, Influence, Loss, Move, Reduction, Skeleton, Skin, TableSize, Vertex,
}
import ../fixtures/characters
import ../fixtures/checksums { Checksum }
import ../fixtures/meshes { Mesh }
import ../fixtures/skeletons { Shape }
import ../fixtures/surfaces
import ../fixtures/unstructured
import ../split/batches as splitting
import ../split/by_groups
import ../split/by_triangles
import ../split/groups
import ../split/order { Order }
import ../trim/vertices
import ./checking { check }

fn check_vertices(mesh: Mesh, skin: Skin, keep: Int) {
  for index, influences in mesh.lists() {
    vertex = skin.vertex(index)
    check(vertex.weights.sum(byte => Int(byte)) == 255, "the weights add up to 255")

    kept = vertex.bones[..vertex.weights.count(byte => byte > 0)]
    check(Set.of(kept).size == kept.size <= keep, "no bone is kept twice, and few enough are kept")

    weights = kept.map(bone => weight_on(influences, bone))
    weakest = weights.min() else panic("a vertex kept no bone")
    dropped = influences.filter(influence => not kept.has(influence.bone))
    check(
      dropped.all(each => weight_on(influences, each.bone) <= weakest),
      "the strongest are kept",
    )

    lost = dropped.sum(each => F64(each.weight)) / influences.sum(each => F64(each.weight))
    check((F64(vertex.lost) - lost).abs() < 1e-6, "the loss is the dropped bones' part")

    // Rounding moves a byte by less than 1, and so does each bone that was rounded to 0.
    for place, weight in weights {
      exact = 255.0 * F64(weight) / weights.sum(each => F64(each))
      check(
        (F64(vertex.weights[place]) - exact).abs() < 1.0 + F64(keep - kept.size),
        "a byte is near its share",
      )
    }
  }
}

fn weight_on(influences: [Influence], bone: u16) -> F32 {
  F32(influences.sum(each => if each.bone == bone { F64(each.weight) } else { 0.0 }))
}

fn check_losses(skin: Skin) {
  sorted = List
    .filled_by(skin.vertex_count(), vertex => Loss { vertex, lost: skin.vertex(vertex).lost })
    .filter(loss => loss.lost > 0.0)
    .sorted_by(loss => -loss.lost)

  // The first cut is made for up to an eighth of the vertices.
  eighth = skin.vertex_count() / 8
  for count in [1, 8, 9, 100, eighth, eighth + 1, skin.vertex_count()] {
    check(skin.worst_losses(count) == sorted.first_items(count), "the worst losses are reported")
  }
}

fn check_batches(mesh: Mesh, skin: Skin, batches: [Batch], table_size: Int) {
  var times_drawn = List.filled(mesh.triangles.size, 0)
  for batch in batches {
    check(batch.bones.size <= table_size, "the table fits")
    for index, source in batch.source_triangles {
      times_drawn[source] += 1
      for i, corner in batch.triangles[index] {
        check(
          batch.source_vertices[corner] == mesh.triangles[source][i],
          "a triangle keeps its corners",
        )
      }
    }

    for index, source in batch.source_vertices {
      packed = batch.vertex_bytes.chunk(index, bonetrim.vertex_size)
      vertex = skin.vertex(source)
      check(packed[4..] == vertex.weights[..], "a copy has the same weights")
      check(
        packed[..4].map(slot => batch.bones[slot]) == vertex.bones[..],
        "a copy has the same bones",
      )
    }
  }

  check(times_drawn.all(times => times == 1), "each triangle is in one batch")
}

fn check_mesh(
  mesh: Mesh,
  table_size: TableSize,
  most_batches: Int,
  expected: u64,
  keep: BonesPerVertex = 4,
) {
  skin = bonetrim.trim(mesh.influences, mesh.counts, keep)
  check_vertices(mesh, skin, keep)
  check_losses(skin)

  batches = skin.split(mesh.triangles, table_size)
  check_batches(mesh, skin, batches, table_size)
  check(batches.size <= most_batches, "there are no more batches than there used to be")

  var checksum = Checksum {}
  checksum.add_skin(skin)
  for batch in batches { checksum.add_batch(batch) }
  check(checksum.value == expected, "the answers are those of the plain code")
}

// A trim with a least weight is a plain trim of lists that had their faint bones taken out by hand,
// except that those count as lost.
fn check_least_weight(mesh: Mesh, least_weight: F32, keep: BonesPerVertex = 4) {
  skin = bonetrim.trim(mesh.influences, mesh.counts, keep, least_weight: least_weight)
  check_vertices(mesh, skin, keep)
  check_losses(skin)

  by_hand = without_faint_bones(mesh, least_weight)
  plain = bonetrim.trim(by_hand.influences, by_hand.counts, keep)
  for index in 0..mesh.counts.size {
    check(
      Vertex { ..skin.vertex(index), lost: plain.vertex(index).lost } == plain.vertex(index),
      "just the faint bones are dropped",
    )
  }

  check(skin.split(mesh.triangles, 24) == plain.split(mesh.triangles, 24), "they take no slots")
}

fn without_faint_bones(mesh: Mesh, least_weight: F32) -> Mesh {
  var strong = Mesh {}
  for list in mesh.lists() {
    merged = Set.of(list.map(each => each.bone))
      .keys()
      .map(bone => Influence { bone, weight: weight_on(list, bone) })
      .sorted_by(each => (-each.weight, each.bone))

    whole = merged.sum(each => F64(each.weight))
    left = merged.filter(each => each == merged[0] or F32(F64(each.weight) / whole) >= least_weight)
    strong.add_vertex(left)
  }

  strong
}

// Joins some neighbors' lists, so that they repeat bones, and some are too long for vector code.
fn with_joined_lists(mesh: Mesh) -> Mesh {
  lists = mesh.lists()
  var joined = Mesh { triangles: mesh.triangles }
  for vertex in 0..lists.size {
    neighbors = if vertex % 1009 == 0 { 9 } else if vertex % 7 == 0 { 2 } else { 1 }
    joined.add_vertex(lists[vertex..].first_items(neighbors).flat_map(list => list.list()))
  }

  joined
}

fn list_of(edit mesh: Mesh, vertex: Size) -> edit [Influence] {
  start = mesh.counts[..vertex].sum(count => Int(count))
  mesh.influences[start..start + mesh.counts[vertex]]
}

fn check_trim_refuses(mesh: Mesh, expected: bonetrim.TrimError) {
  _ = bonetrim.trim(mesh.influences, mesh.counts) catch e {
    check(e == expected, "the first bad vertex is named")
    return
  }

  panic("a bad vertex was accepted")
}

// Each fault is before the last one, so a core may well find the wrong one first.
fn check_bad_vertices(take mesh: Mesh) {
  last = mesh.counts.size - 1
  bad_weights = [F32.nan(), F32.infinity(), -F32.infinity(), F32(-1), -F32.from_bits(1)]
  for step, vertex in [last, 150_001, 4096, 4095, 127] {
    edit list = list_of(edit mesh, vertex)
    list[list.size - 1].weight = bad_weights[step]
    bone = list[list.size - 1].bone
    check_trim_refuses(mesh, :bad_weight(vertex, bone))

    for edit influence in list_of(edit mesh, vertex - 1) { influence.weight = 0.0 }
    check_trim_refuses(mesh, :no_weight(vertex - 1))
  }

  repeating = mesh.counts.find_where(count => count > 1) else panic("most lists are longer")
  list_of(edit mesh, repeating).fill(Influence { bone: 9, weight: F32.max_value() })
  check_trim_refuses(mesh, :bad_weight(repeating, 9))

  mesh.counts[last] += 1
  check_trim_refuses(mesh, :wrong_counts(mesh.influences.size + 1, mesh.influences.size))
}

fn check_split_refuses(skin: Skin, mesh: Mesh, size: TableSize, expected: bonetrim.SplitError) {
  _ = skin.split(mesh.triangles, size) catch e {
    check(e == expected, "the first bad triangle is named")
    return
  }

  panic("a bad triangle was accepted")
}

fn check_bad_triangles(take mesh: Mesh) {
  skin = bonetrim.trim(mesh.influences, mesh.counts)
  needed = mesh.triangles.map(corners => {
    Set.of(corners.flat_map(corner => skin.vertex(corner).bones.list())).size
  })

  most = needed.max() else panic("it has triangles")
  first = needed.find(most) else panic("it's one of them")
  check_split_refuses(skin, mesh, most - 1, :table_too_small(first, most))

  for step, triangle in [mesh.triangles.size - 1, 200_001, 8192, 511, 0] {
    vertex = if step % 2 == 0 { u32(skin.vertex_count()) } else { u32.max_value() }
    mesh.triangles[triangle][step % 3] = vertex
    for table_size in [16, 256] {
      check_split_refuses(skin, mesh, table_size, :no_such_vertex(triangle, vertex))
    }
  }
}

// `split` drops a fast planner's batches if they're wrong, so its answers alone wouldn't show that.
fn check_fast_planners(mesh: Mesh, table_size: TableSize, is_for_triangles: Bool) {
  expected = bonetrim.trim(mesh.influences, mesh.counts).split(mesh.triangles, table_size)
  trimmed = vertices.trim(mesh.influences, mesh.counts, 4, least: 0.0)
  input = splitting.Mesh {
    vertices: trimmed,
    triangles: mesh.triangles,
    order: Order.of(mesh.triangles),
  }

  if is_for_triangles {
    check(
      by_triangles.split(input, table_size) == expected,
      "the triangle planner's batches are used",
    )
  }

  found = groups.find(trimmed.bones, mesh.triangles, table_size)
  check(
    by_groups.split_quickly(input, found, table_size) == expected,
    "the group planner's batches are used",
  )
}

fn check_reduced_mesh(mesh: Mesh, reduction: Reduction) {
  skin = bonetrim.trim(mesh.influences, mesh.counts, reduction: reduction)
  renamed = mesh.influences.map(each => Influence { ..each, bone: reduction.heirs[each.bone] })
  plain = bonetrim.trim(renamed, mesh.counts)
  stays = Set.of(reduction.kept)

  var moves = List<Move>()
  for index, list in mesh.lists() {
    removed = list.sum(each => if stays.has(each.bone) { 0.0 } else { F64(each.weight) })
    moved = F32(removed / list.sum(each => F64(each.weight)))
    check(skin.vertex(index) == Vertex { ..plain.vertex(index), moved }, "weight goes to the heirs")
    if moved > 0.0 { moves.push(Move { vertex: index, moved }) }
  }

  moves.sort_by(move => -move.moved)
  check(skin.worst_moves(100) == moves.first_items(100), "the worst moves are reported")

  batches = skin.split(mesh.triangles, 64)
  check_batches(mesh, skin, batches, 64)
  check(
    batches.all(batch => batch.bones.all(bone => stays.has(bone))),
    "no removed bone is in a table",
  )
  check(stays.size > 64 or batches.size == 1, "bones that fit one table take one batch")
}

fn check_reduction(mesh: Mesh, shape: Shape, bone_count: Size, budget: Size) {
  skeleton = skeletons.skeleton(shape, bone_count)
  skins = [bonetrim.trim(mesh.influences, mesh.counts)]
  reduction = bonetrim.reduce(skeleton, skins, budget)
  check(reduction.kept.size == budget, "the budget is spent")

  stays = Set.of(reduction.kept)
  for bone, heir in reduction.heirs {
    parent = skeleton.parents[bone] else u16(bone)
    check(stays.has(heir), "an heir stays")
    if stays.has(u16(bone)) {
      check(heir == bone and stays.has(parent), "a bone that stays keeps its weight and its parent")
    } else {
      check(heir == reduction.heirs[parent], "a removed bone has its parent's heir")
    }
  }

  check_reduced_mesh(mesh, reduction)

  check_is_quick(() => {
    _ = bonetrim.reduce(Skeleton.new(skeleton.parents), skins, budget)
  })

  check_is_quick(() => {
    _ = bonetrim.trim(mesh.influences, mesh.counts, reduction: reduction)
  })
}

// These calls take about a tenth of the limit, or less. They get three tries, in case the machine
// stalls.
fn check_is_quick<E>(work: fn() fails E) {
  for _ in 0..3 {
    start = Clock.monotonic()
    work()
    if Clock.monotonic() - start < 1s { return }
  }

  panic("it took a second or more")
}

// The checksums were made before the package was tuned, when split/planner.stet planned every mesh.
// The two meshes that repeat bones have newer ones, made from lists that were added up beforehand.
fn main() {
  check_mesh(surfaces.cloth(1000, 1, 200), 64, most_batches: 4, expected: 0x3015_d538_04ac_793b)
  check_mesh(
    meshes.shuffled(surfaces.cloth(1000, 16, 16)),
    64,
    most_batches: 9,
    expected: 0x7fc6_4271_60ee_a71a,
  )

  crowd = surfaces.cloth(1000, 256, 256)
  check_mesh(crowd, 64, most_batches: 3550, expected: 0xf088_3ed2_03c0_f7f1)
  check_mesh(
    unstructured.noise(20_001, 256),
    64,
    most_batches: 3500,
    expected: 0xeb11_eb07_51ca_c425,
  )

  small_rig = characters.character(1, 200_000, 60, :smooth)
  check_mesh(small_rig, 64, most_batches: 1, expected: 0x3674_8b05_ac15_6983)

  large_rig = characters.character(2, 200_000, 400, :rough)
  check_mesh(large_rig, 32, most_batches: 48, expected: 0xb09b_51bf_e12d_f343)
  check_mesh(meshes.shuffled(large_rig), 256, most_batches: 2, expected: 0xa851_f716_0831_fb8d)

  rooted = meshes.with_shared_bones(large_rig, [0], weight: 2.0)

  // These would spend their root's allowance, so their checksums were made with no limit on that.
  check_mesh(rooted, 16, most_batches: 179, expected: 0x94ea_25e4_78ff_c12e)
  check_mesh(meshes.shuffled(rooted), 16, most_batches: 195, expected: 0x9163_613a_34c2_9785)

  // So was this one's, which takes a full search.
  cloak = meshes.with_shared_bones(surfaces.bilinear(300, 100), [10_000, 10_001, 10_002])
  check_mesh(meshes.scattered(cloak), 24, most_batches: 1428, expected: 0x528a_b1e9_bf57_29a0)

  check_mesh(large_rig, 3, most_batches: 3399, expected: 0x6ce3_e083_04d7_34cd, keep: 1)
  check_mesh(
    meshes.shuffled(large_rig),
    6,
    most_batches: 2269,
    expected: 0x4892_e0a4_71df_38cc,
    keep: 2,
  )
  check_mesh(
    with_joined_lists(large_rig),
    24,
    most_batches: 77,
    expected: 0xaa6a_6b2c_40cb_241b,
    keep: 3,
  )

  check_fast_planners(large_rig, 32, is_for_triangles: true)
  check_fast_planners(meshes.shuffled(large_rig), 32, is_for_triangles: true)
  check_fast_planners(rooted, 16, is_for_triangles: false)
  check_fast_planners(meshes.shuffled(rooted), 16, is_for_triangles: false)

  check_least_weight(crowd, 0.05)
  check_least_weight(with_joined_lists(large_rig), 0.1, keep: 3)

  // Many of these vertices have no bone that reaches it.
  check_least_weight(large_rig, 0.25)

  check_reduction(crowd, :chain, 65_536, budget: 64)
  check_reduction(crowd, :reversed_chain, 65_536, budget: 40_000)
  check_reduction(with_joined_lists(large_rig), :tree, 400, budget: 64)
  check_reduction(meshes.shuffled(large_rig), :fan, 65_536, budget: 200)

  check_bad_vertices(large_rig)
  check_bad_triangles(small_rig)
  check_bad_triangles(meshes.shuffled(large_rig))
}
