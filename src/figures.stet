// What each probe read over one cruise. An engine's life has many cruises, so this is packed small.
import leb128
import ./blocks { Total }
import ./faults { Fault }
import ./probe { Probe }
import ./reading { missing }

const fault_bits = 3

pub data Figure { mean: Int?, fault: Fault? }

// `packed` has a word for each probe's mean and fault. Then it has what the means leave out of the
// totals, so that only cruises with the very same totals are equal.
pub type Figures { pub readonly probes: Frozen<List<Probe>>, packed: List<u8> }

// Takes a total and any fault for each probe. Cruises with the same probes can share their list.
pub fn Figures.new(
  probes: Frozen<List<Probe>>,
  seconds: Int,
  results: [(Total, Fault?)],
) -> Figures {
  require results.size == probes.size
  claim result.probes == probes
  claim every at, (total, fault) in results { result.shows(at, total, fault) }

  var packed = List<u8>()
  packed.reserve(8 * results.size)
  packed.grow_to(4 * results.size, 0)
  for at, (total, fault) in results {
    invariant every done in 0..at {
      figure_in(packed.load_le32(4 * done)).shows(results[done].0, results[done].1)
    }

    mean = total.mean() else missing
    code = if fault is some(kind) { 1 + Int(kind) } else { 0 }
    word = u32(((mean - missing) << fault_bits) + code)
    prove figure_in(word).shows(total, fault)
    packed.store_le32(4 * at, word)
    leb128.put(edit packed, u64(seconds - total.count))
    leb128.put_zigzag(edit packed, total.sum - mean * total.count)
  }

  packed.shrink_to_fit()
  Figures { probes, packed }
}

// `at` is a position in `probes`.
pub inline fn Figures.get(self, at: Size) -> Figure { figure_in(@packed.load_le32(4 * at)) }

inline fn figure_in(word: u32) -> Figure {
  mean = Int(word >> fault_bits) + missing
  Figure {
    mean: if mean == missing { none } else { mean },
    fault: Fault.all.get(Int(word) % (1 << fault_bits) - 1),
  }
}

pub spec fn Figures.shows(self, at: Size, total: Total, fault: Fault?) -> Bool {
  4 * at + 4 <= @packed.size and @get(at).shows(total, fault)
}

pub spec fn Figures.has_mean(self, at: Size, mean: Int) -> Bool {
  4 * at + 4 <= @packed.size and @get(at).mean == mean
}

// No mean of readings is as low as `missing`.
spec fn Figure.shows(self, total: Total, fault: Fault?) -> Bool {
  @fault == fault
    and if total.count <= 0 {
      @mean is none
    } else {
      blocks.is_mean(@mean else missing, total.count, total.sum)
    }
}

test "a figure reads back" (mean: reading.Reading, count: u8, fault: Fault?) {
  total = Total { count, sum: Int(mean) * count }
  figures = Figures(Frozen.of([probe.fuel_flow]), 256, [(total, fault)])
  expect figures.get(0) == Figure { mean: total.mean(), fault }
}

test "different totals with the same mean aren't equal" {
  probes: Frozen<List<Probe>> = Frozen.of([probe.fuel_flow])
  other = each(Total { count: 96, sum: 961 }, Total { count: 95, sum: 950 })
  expect Figures(probes, 96, [(Total { count: 96, sum: 960 }, none)])
    != Figures(probes, 96, [(other, none)])
}
