import ../fixtures/meshes { Mesh }
import ../fixtures/surfaces
import ../fixtures/unstructured
import ../trim/vertices

fn has_structure(mesh: Mesh) -> Bool {
  bones = vertices.trim(mesh.influences, mesh.counts, 4, least: 0.0).bones
  found = groups.find(bones, mesh.triangles, 12)
  is_in(bones, mesh.triangles, found, found.sets())
}

fn shared(count: Size) -> List<u16> { List.filled_by(count, i => u16(60_000 + i)) }

test "a surface has structure, however rough it is and however many bones it has" {
  mesh = surfaces.rough(40, each(4, 12, 30, 40, 80), reach: 3.0, jitter: 1.0)
  expect has_structure(meshes.scattered(meshes.with_shared_bones(mesh, shared(each(0, 3)))))
}

test "a surface with a bone for each vertex has structure" {
  mesh = surfaces.bilinear(40, each(30, 39, 41, 100))
  expect has_structure(meshes.with_shared_bones(mesh, shared(3)))
}

test "a small surface isn't hidden by a large part that has just the shared bones" {
  var mesh = surfaces.bilinear(20, each(8, 21))
  mesh.triangles.grow_by(60_000, [u32(mesh.counts.size); 3])
  mesh.counts.push(0)
  expect has_structure(meshes.with_shared_bones(mesh, shared(3)))
}

test "a random mesh has none, even with a bone that's on every vertex" {
  mesh = unstructured.random_mesh(2000, 6000, each(14, 256, 2000))
  expect not has_structure(meshes.with_shared_bones(mesh, shared(each(0, 1))))
}

test "a random mesh has none, even if most of its bones are rare" {
  var mesh = unstructured.random_mesh(2000, 6000, 64)
  for vertex in 0..200 { mesh.influences[4 * vertex].bone = u16(100 + vertex) }
  expect not has_structure(mesh)
}

test "it's enough for either the bones or the corners to be random" {
  (surface, noise) = (surfaces.bilinear(50, 8), unstructured.random_mesh(2500, 5000, 64))
  expect not has_structure(Mesh { ..noise, triangles: surface.triangles })
  expect not has_structure(Mesh { ..surface, triangles: noise.triangles })
}
