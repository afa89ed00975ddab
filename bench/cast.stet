// Times an asset build that packs a game's whole cast, one character after another.
//
// Its arguments are the number of times to pack the cast, and a style to give every character in
// place of the usual mix. The checksum covers every answer, so two builds can be compared.

import bonetrim { TableSize }
import parallel
import random
import ../fixtures/characters { Style }
import ../fixtures/checksums { Checksum }
import ../fixtures/meshes { Mesh }

const table_sizes: [TableSize; 3] = [32, 64, 256]

// Of the 200 smaller characters, there are as many from 5,000 to 10,000 vertices as from 100,000 to
// 200,000.
fn make_cast(only_style: Style?) -> List<Mesh> {
  parallel.filled_by(202, number => {
    var rng = random.new(number)
    size = if number < 2 { 1_000_000 } else { (5000.0 * 40.0.pow(rng.float())).to_int_clamped() }
    style = only_style else Style.all[number % 3]
    mesh = characters.character(number, size, rng.between(60, 400), style)
    if number % 5 == 0 { meshes.shuffled(mesh) } else { mesh }
  })
}

type Times { trim: Duration = 0s, losses: Duration = 0s, splits: [Duration; 3] = [0s; 3] }

// Returns the number of batches and losses.
fn pack(mesh: Mesh, edit times: Times) -> Int {
  start = Clock.monotonic()
  skin = bonetrim.trim(mesh.influences, mesh.counts)
  trimmed = Clock.monotonic()
  var made = skin.worst_losses(100).size
  times.trim += trimmed - start
  times.losses += Clock.monotonic() - trimmed

  for i, table_size in table_sizes {
    began = Clock.monotonic()
    made += skin.split(mesh.triangles, table_size).size
    times.splits[i] += Clock.monotonic() - began
  }

  made
}

fn checksum_of(cast: [Mesh]) -> u64 {
  var checksum = Checksum {}
  for mesh in cast {
    skin = bonetrim.trim(mesh.influences, mesh.counts)
    checksum.add_skin(skin)
    for table_size in table_sizes {
      for batch in skin.split(mesh.triangles, table_size) { checksum.add_batch(batch) }
    }
  }

  checksum.value
}

fn main() {
  args = Env.args().map(arg => arg.text())
  rounds = args.first()?.to_int() else 10
  cast = make_cast(Style.from_name(args.get(1) else ""))

  var times = Times {}, made = 0
  start = Clock.monotonic()
  for _ in 0..rounds {
    for mesh in cast { made += pack(mesh, edit times) }
  }

  each_round = (Clock.monotonic() - start) / rounds
  Console.print("{cast.sum(mesh => mesh.counts.size)} vertices, {made / rounds} batches and losses")
  Console.print("{each_round} a round: trim {times.trim / rounds}, losses {times.losses / rounds}")
  Console.print("splits for {table_sizes}: {times.splits.map(time => time / rounds)}")
  Console.print("checksum {checksum_of(cast).hex(16)}")
}
