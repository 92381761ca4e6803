import system { FakeDisk }

with Fs, Disk, FileInfo, FileControl = FakeDisk.new()

// Opens a file of orders, and then replaces its lines with `later`.
fn read_after_change(lines: Str, later: Str) -> List<u8> {
  Fs.files["orders"] = concat(["part,quantity\n", lines])
  var orders = open(:orders, "orders"), page = Lines {}, found = List<u8>()
  file = io.open_to_write("orders")
  file.resize("part,quantity\n".size)
  file.add(later)
  while not orders.is_finished {
    orders.read(1000, edit page)
    found.extend(page.bytes[margin..page.end])
  }

  found
}

test "a file ends at the size that it had when it was opened" {
  lines = "7,2\n".repeat(5000)
  expect read_after_change(lines, lines + "8,1\n") == lines.bytes
}

test "a file that shrinks is an error, and not fewer rows" {
  expect read_after_change("7,2\n".repeat(5000), "7,2\n".repeat(4000)) fails io.Error {
    reason: :busy,
    ..,
  }
}

test "a file that's rewritten in place is an error, and not a mix of old and new rows" {
  expect read_after_change("7,2\n".repeat(5000), "7,9\n".repeat(5000)) fails io.Error {
    reason: :changed,
    ..,
  }
}
