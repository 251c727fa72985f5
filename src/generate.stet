// Lays out the sea for a new race. The same seed gives the same sea.
import random { Rng }
import ./chart { Chart }
import ./grid { Cell }
import ./ice { Ice }
import ./pack { Floe, Pack }
import ./sea { Pod, Sea, Whale, WhaleNumber }

pub const seed_count = 1_000_000

pub type Seed = Int where 0 <= it < seed_count
pub type PodCount = Int where 1 <= it <= 4

const home_width = 2  // The whales start in this many columns of open water at the west end.
const max_floes = 26  // Each is named by a letter.
const min_floe_size = 4

// With much less ice a pod can cross without shoving, and with much more most shoves are blocked.
const cover_percent = 75

pub fn new_sea(seed: Seed, pod_count: PodCount) -> Sea {
  // Each pod has all its whales.
  claim every whale: Whale { result.whales.has(whale) == (Int(whale.pod) < pod_count) }

  var rng = random.new(seed)
  var fresh = Sea(Ice(scatter_floes(edit rng, scatter_islands(edit rng))))
  for pod in Pod.all[..pod_count] {
    for number in 1..=sea.pod_size {
      whale = Whale { pod, number: WhaleNumber(number) }

      // allow(slow-guard): there are at most 12 whales.
      fresh.add_whale(whale, start_of(whale, pod_count))
    }
  }

  fresh
}

// Whales with the same number start side by side, so that every pod is as far from the bay.
fn start_of(whale: Whale, pod_count: PodCount) -> Cell {
  row = 3 * (whale.number - 1) + (Pod.all.size - pod_count) / 2 + Int(whale.pod)
  grid.cell_at(whale.number % 2, row) else panic("a whale starts off the sea")
}

// Together the islands have fewer cells than the sea has rows, so they can't wall off the bay.
fn scatter_islands(edit rng: Rng) -> Chart {
  var land = Set<Cell>()
  for column in [6, 12, 17] {
    peak = grid.cell_at(column + rng.between(-1, 1), rng.below(grid.height))
      else panic("an island is off the sea")
    size = rng.between(2, 3)
    land.extend(grow(edit rng, peak, size, _ => true))
  }

  Chart { land }
}

// A lane is left along each shore. Without it, the floes are wedged and few can go north or south.
fn is_in_pack(cell: Cell) -> Bool {
  cell.column >= home_width and not cell.is_in_bay() and 0 < cell.row < grid.height - 1
}

fn scatter_floes(edit rng: Rng, take islands: Chart) -> Pack {
  var starts = grid.all_cells().filter(is_in_pack)
  rng.shuffle(edit starts)

  var covered = islands.land.size
  var scattered = Pack(islands)
  for start in starts {
    if scattered.floes.size == max_floes or 100 * covered >= cover_percent * starts.size { break }
    if not scattered.is_clear(start) { continue }

    size = rng.between(6, 10)
    cells = grow(edit rng, start, size, cell => is_in_pack(cell) and scattered.is_clear(cell))
    if cells.size >= min_floe_size {
      covered += cells.size

      // allow(slow-guard): there are at most 26 floes.
      scattered.add(Floe { cells })
    }
  }

  scattered
}

// Grows a connected patch to this size, or until it's hemmed in. It prefers a cell that touches
// more of the patch, which makes it ragged but not stringy.
fn grow(edit rng: Rng, start: Cell, size: Int, is_free: fn(Cell) -> Bool) -> List<Cell> {
  var patch: List<Cell> = [start]
  while patch.size < size {
    border =
      patch.flat_map(cell => cell.neighbors()).filter(cell => is_free(cell) and not patch.has(cell))
    weights = border.map(cell => F64(border.count(other => other == cell)).powi(2))
    patch.push(border[rng.weighted(weights) else break])
  }

  patch
}
