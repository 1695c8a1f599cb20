// Keeps sorted runs of records in temporary files.
//
// Each run is spread over all the files, with its lowest records in the first. So cores seldom wait
// to write to the same file, and a merge can give each file's space back while it goes on with the
// rest. The files have no names, so even a crash leaves nothing behind.
import file_changes
import io
import ./records

// A range of one of the files.
data Extent { file: Size, start: Size, end: Size }

// Where a run's bytes are, in order.
pub type Run { extents: List<Extent>, pub readonly byte_count: Size }

pub fn Run.new() -> Run { Run { extents: [], byte_count: 0 } }

pub fn Run.is_empty(self) -> Bool { @extents.is_empty() }

// None of the records of `more` may come before one that this run already has.
pub fn Run.append(edit self, more: Run) {
  @byte_count += more.byte_count
  for extent in more.extents {
    if edit @extents.last() is some(last) and (last.file, last.end) == (extent.file, extent.start) {
      last.end = extent.end
    } else {
      @extents.push(extent)
    }
  }
}

// Shares out the files among the cores that write to them.
pub locked port Space = FileSizes

pub port type FileSizes { sizes: List<Size> }

internal fn FileSizes.take_extent(edit self, file: Size, size: Size) -> Extent {
  @sizes[file] += size
  Extent { file, start: @sizes[file] - size, end: @sizes[file] }
}

// Files that runs are being written to.
pub type Spill { files: List<io.File> }

pub fn Spill.new(folder: Path, file_count: Size) -> Spill {
  require file_count > 0

  Spill { files: List.filled_by(file_count, _ => file_changes.create_unnamed(folder)) }
}

// Provide one of these as `Space`, around all the calls of `write`.
pub fn Spill.empty_space(self) -> FileSizes { FileSizes { sizes: List.filled(@files.size, 0) } }

// Writes the records at the given positions as a run.
pub fn Spill.write(self, packed: [u8], order: [Int]) -> Run {
  var run = Run.new()
  for file, part in order.chunks(max(order.size.ceil_div(@files.size), 1)).list() {
    run.append(@write_to(file, records.gather(packed, part)))
  }

  run
}

pub fn Spill.write_to(self, file: Size, sorted: [u8]) -> Run {
  extent = Space.take_extent(file, sorted.size)
  @files[file].write_at(extent.start, sorted)
  Run { extents: [extent], byte_count: sorted.size }
}

// Files whose runs are being read back, once. Each is closed when it has no bytes `unread`.
pub type Spilled { files: List<io.File?>, unread: List<Size> }

// `runs` has to be all that was written.
pub fn Spill.finish(take self, runs: [Run]) -> Spilled {
  var spilled = Spilled { files: [], unread: List.filled(@files.size, 0) }
  for file in take @files { spilled.files.push(file) }
  for run in runs {
    for extent in run.extents { spilled.unread[extent.file] += extent.end - extent.start }
  }

  spilled
}

// Fills `into` with the run's bytes from `offset` on.
pub fn Spilled.peek(self, run: Run, offset: Size, edit into: [u8]) {
  require offset + into.size <= run.byte_count

  var done = 0, to_skip: Int = offset
  for extent in run.extents {
    if done == into.size { return }
    start = min(extent.start + to_skip, extent.end)
    to_skip -= start - extent.start
    size = min(into.size - done, extent.end - start)
    if size == 0 { continue }

    file = @files[extent.file] else panic("a file stays open until it has been read")
    if file.read_at(start, edit into[done..done + size]) < size { fail file.error(:changed) }
    done += size
  }
}

// Drops the run's first bytes.
pub fn Spilled.skip(edit self, edit run: Run, byte_count: Size) {
  run.byte_count -= byte_count
  var done = 0
  while done < byte_count {
    edit extent = run.extents[0]
    size = min(byte_count - done, extent.end - extent.start)
    done += size
    extent.start += size
    @unread[extent.file] -= size
    if @unread[extent.file] == 0 { @files[extent.file] = none }
    if extent.start == extent.end { run.extents.remove(0) }
  }
}
