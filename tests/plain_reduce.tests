// Compares `reduce` with a plain version, and checks its rules directly. Nothing here calls the
// package's own helpers.

import bonetrim { ReduceError, Skeleton, Skin }
import random
import ./samples { random_lists, random_parents, skin_of }

data Request {
  parents: List<u16?>,
  skins: List<Skin>,
  budget: Size,
  protect: List<u16>,
  remove: List<u16>,
}

// The bone, its parent, and so on up to a root.
fn Request.line_of(self, bone: u16) -> List<u16> {
  var line: List<u16> = [bone]
  while @parents[line[line.size - 1]] is some(parent) { line.push(parent) }
  line
}

fn Request.must_stay(self, bone: u16) -> Bool {
  @parents[bone] is none or @protect.any(protected => @line_of(protected).has(bone))
}

// Each bone of each vertex, with its byte.
fn Request.bytes(self) -> List<(u16, u8)> {
  @skins.flat_map(skin => {
    List.filled_by(4 * skin.vertex_count(), i => {
      (skin.vertex(i / 4).bones[i % 4], skin.vertex(i / 4).weights[i % 4])
    })
  })
}

fn Request.pull_of(self, bone: u16) -> Int {
  @bytes().filter(((owner, _)) => @line_of(owner).has(bone)).sum(((_, byte)) => Int(byte))
}

fn Request.bones(self) -> List<u16> { List.filled_by(@parents.size, bone => u16(bone)) }

fn Request.plain_refusal(self) -> ReduceError? {
  for bone in (@protect + @remove + @bytes().map(((bone, _)) => bone)).sorted() {
    if bone >= @parents.size { return :no_such_bone(bone) }
  }

  for bone in @remove.sorted() {
    if @must_stay(bone) { return :must_stay(bone) }
  }

  needed = @bones().count(bone => @must_stay(bone))
  if @budget < needed { :budget_too_small(needed) } else { none }
}

fn Request.plain_kept(self) -> List<u16> {
  pulls = @bones().map(bone => @pull_of(bone))
  var kept = @bones().filter(bone => not @line_of(bone).any(above => @remove.has(above)))
  while kept.size > @budget {
    weakest = kept
        .filter(bone => not @must_stay(bone) and not kept.any(child => @parents[child] == bone))
        .min_by(bone => (pulls[bone], -Int(bone)))
      else panic("the budget is large enough")

    kept = kept.filter(bone => bone != weakest)
  }

  kept
}

// Many requests can be met, and the rest have each kind of fault.
fn random_request(edit rng: random.Rng) -> Request {
  bone_count = rng.between(1, 20)
  named = if rng.below(8) == 0 { bone_count + 3 } else { bone_count }
  Request {
    parents: random_parents(edit rng, bone_count),
    skins: List.filled_by(rng.below(3), _ => {
      count = rng.below(6)
      skin_of(random_lists(edit rng, count, named), rng.between(1, 4))
    }),
    budget: rng.between(0, bone_count + 1),
    protect: List.filled_by(rng.below(3), _ => u16(rng.below(named))),
    remove: List.filled_by(rng.below(3), _ => u16(rng.below(named))),
  }
}

fn expect_plain_answer(request: Request) {
  Request { parents, skins, budget, protect, remove } = request
  skeleton = Skeleton.new(parents)
  reduction = bonetrim.reduce(skeleton, skins, budget, protect, remove) catch refusal {
    expect request.plain_refusal() == refusal
    return
  }

  kept = reduction.kept
  expect kept.size <= budget
  expect protect.all(bone => kept.has(bone)) and not remove.any(bone => kept.has(bone))
  expect kept.all(bone => request.line_of(bone).all(above => kept.has(above)))

  expect request.plain_refusal() is none
  expect kept == request.plain_kept()
  expect reduction.heirs.size == parents.size
  for bone in request.bones() {
    expect request.line_of(bone).first_where(above => kept.has(above)) == reduction.heirs[bone]
  }
}

test "random skeletons, meshes and lists" (seed: u64) {
  var rng = random.new(seed)
  for _ in 0..5 { expect_plain_answer(random_request(edit rng)) }
}
