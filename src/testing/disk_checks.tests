// Checks of how a job uses a test's fake disk.
import io
import system { FakeDisk }

with Fs, Disk, FileInfo, FileControl = FakeDisk.new()

// Runs the job with each of its first `calls` to the disk failing in turn. It has to give an error
// and leave no file open, or else give what's expected. The disk doesn't fail during `prepare`.
pub fn expect_error_or_answer<Prepared, Answer: Equal, E>(
  expected: Answer,
  calls: Int,
  prepare: fn() -> Prepared,
  job: fn(take Prepared) -> Answer fails E | io.Error,
) {
  var failures = 0
  for call in 0..calls {
    prepared = prepare()
    Fs.failing_calls = [call]
    found = job(prepared) catch io.Error(_) {
      failures += 1
      expect Disk.open_count() == 0
      continue
    }

    expect found == expected
    Fs.failing_calls = []
  }

  expect 20 < failures < calls  // So the faults were met, and went on past the last call.
}

// Every file so far has to have been written and read from front to back. For that to say much,
// more than `written_over` files have to have been written, and read back in several pieces.
pub fn expect_front_to_back(written_over: Int, input_files: Int) {
  writes = Disk.write_at.calls.map(call => (call.args.at, call.args.data.size))
  reads = Disk.read_at_yielding.calls.map(
    call => (call.args.at, if call.result is :ok(n) { n } else { 0 })
  )
  written = writes.count(write => write.0 == 0)
  expect written > written_over and reads.size > 2 * written
  expect is_sequential(writes, written) and is_sequential(reads, written + input_files)
}

// Takes the offset and size of each call. One has to start a file, or go on where another stopped.
fn is_sequential(calls: [(Int, Int)], files: Int) -> Bool {
  var ends = List.filled(files, 0)
  for (offset, size) in calls {
    file = ends.find(offset) else return false
    ends[file] += size
  }

  true
}
