// Tells a probe that has stopped: one with no reading in a cruise's last counted second, nor in any
// later row of the log.
import ./blocks { Band, block_seconds, lanes }
import ./flight_log { Rows }
import ./reading { missing }
import ./steady { Span }

// A column outlasts a block if it has a reading in that block's last row, or in any later one. This
// keeps how many of a log's blocks each column has outlasted, by bands. They're numbered as a Span
// numbers them.
pub type LastReadings { outlasted: List<[i32; lanes]> }

pub fn LastReadings.new(band_count: Size) -> LastReadings {
  LastReadings { outlasted: List.filled(band_count, [i32(0); lanes]) }
}

pub fn LastReadings.begin_log(edit self) { @outlasted.fill([0; lanes]) }

// The log has `block_count` blocks so far. The rows are the last of those if they're a whole block,
// and otherwise come after it.
pub inline fn LastReadings.add(edit self, rows: Rows, bands: [Band], block_count: Size) {
  all_blocks = i32(block_count)
  earlier_blocks = if rows.size == block_seconds { all_blocks - 1 } else { all_blocks }
  last_row = rows.samples.chunk(rows.size - 1, rows.width)
  for at, band in bands {
    last = last_row.chunk(at, lanes)
    var counts = @outlasted[at]

    // There's a pass for each way to outlast a block, so that each is one choice between vectors.
    // First, a reading in any of the rows outlasts the blocks before them.
    for k in 0..lanes {
      counts[k] = if band.count[k] > 0 { earlier_blocks } else { counts[k] }
    }

    // Then a reading in their last row also outlasts the block that it ends.
    for k in 0..lanes {
      counts[k] = if last[k] != missing { all_blocks } else { counts[k] }
    }

    @outlasted[at] = counts
  }
}

pub fn LastReadings.has_stopped(self, cruise: Span, column: Size) -> Bool {
  @outlasted[column / lanes][column % lanes] < cruise.end
}
