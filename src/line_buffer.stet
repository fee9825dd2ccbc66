// Holds a chunk of a file's whole lines at a time, in memory that's used again for each chunk and
// file.

// Chunks are read to a multiple of this, and have this much after them for a vector to run on into.
const vector_size = 64

pub type ChunkSize = Size where it > 0

// The lines are bytes[from..end]. Only a file's last line can lack its line feed.
pub type LineBuffer {
  pub readonly bytes: List<u8> = [],
  pub readonly from: Size = 0,
  pub readonly end: Size = 0,
  pub readonly is_last: Bool = false,
  chunk_size: ChunkSize,
  filled: Size = 0,  // bytes[end..filled] is the start of the next line.
  offset: Size = 0,  // How much of the file has been read.
}

pub fn LineBuffer.new(chunk_size: ChunkSize) -> LineBuffer { LineBuffer { chunk_size } }

// Reads a file's first lines, which start at 0.
pub fn LineBuffer.begin<E>(edit self, read_at: fn(Int, edit [u8]) -> Int fails E) {
  (@end, @filled, @offset) = (0, 0, 0)
  @advance(read_at)
}

pub fn LineBuffer.advance<E>(edit self, read_at: fn(Int, edit [u8]) -> Int fails E) {
  kept = @filled - @end
  @filled = kept.round_up(vector_size)
  @from = @filled - kept
  @bytes.copy_items(@end, @from, kept)
  loop {
    start = @filled
    @bytes.grow_to(start + @chunk_size + vector_size, 0)
    size = read_at(@offset, edit @bytes[start..start + @chunk_size])
    @offset += size
    @filled += size
    @is_last = size < @chunk_size
    @end = if @is_last {
      @filled
    } else {
      start + 1 + (@bytes[start..@filled].find_last('\n') else continue)
    }

    return
  }
}
