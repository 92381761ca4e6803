import system { FakeDisk }
import tasks

with Fs, Disk, FileInfo, FileControl = FakeDisk.new()

const header = "part,quantity\n"

fn open_orders(lines: Str) -> Source {
  Fs.files["orders"] = concat([header, lines])
  open(:orders, "orders")
}

// Adds the lines of the next pages to `found`.
fn read_pages(edit orders: Source, count: Int, edit found: List<u8>) {
  var page = Lines {}
  for _ in 0..count {
    if orders.is_finished { return }
    orders.read(1000, edit page)
    found.extend(page.bytes[margin..page.end])
  }
}

// Another program replaces the lines a moment later, in the same file.
fn rewrite(lines: Str) {
  _ = tasks.sleep(1s)
  file = io.open_to_write("orders")
  file.resize(header.size)
  file.add(lines)
}

// Opens a file of orders, and then replaces its lines with `later`.
fn read_after_change(lines: Str, later: Str) -> List<u8> {
  var orders = open_orders(lines), found = List<u8>()
  rewrite(later)
  read_pages(edit orders, 100, edit found)
  found
}

test "a file that shrinks is an error, and not fewer rows" {
  expect read_after_change("7,2\n".repeat(5000), "7,2\n".repeat(4000)) fails io.Error {
    reason: :changed,
    ..,
  }
}

test "a file that's rewritten in place is an error, and not a mix of old and new rows" {
  expect read_after_change("7,2\n".repeat(5000), "7,9\n".repeat(5000)) fails io.Error {
    reason: :changed,
    ..,
  }
}

type RowCount = Int where 0 <= it <= 5000
type PageCount = Int where 0 <= it <= 20

test "a file is refused just if it changes before it has all been read" (
  rows: RowCount,
  kept: RowCount,
  added: RowCount,
  pages_before: PageCount,
) {
  lines = "7,2\n".repeat(rows)
  var orders = open_orders(lines), found = List<u8>()
  read_pages(edit orders, pages_before, edit found)
  is_in_time = orders.is_finished

  // It's rewritten to any length or to the same, cut short, or added to.
  same = min(kept, rows)
  (old_rows, new_rows) = each((same, added), (same, rows - same), (same, 0), (rows, added))
  later = "7,2\n".repeat(old_rows) + "8,1\n".repeat(new_rows)
  if later != lines { rewrite(later) }
  if is_in_time or later == lines {
    read_pages(edit orders, 100, edit found)
    expect found == lines.bytes
  } else {
    expect read_pages(edit orders, 100, edit found) fails io.Error { .. }
    expect lines.bytes.starts_with(found)
  }
}

test "a file that's replaced by another or removed is still read whole" {
  lines = "7,2\n".repeat(5000)
  var orders = open_orders(lines), found = List<u8>()
  _ = tasks.sleep(1s)
  if each(true, false) { io.save("orders", "{header}8,1\n") } else { io.remove("orders") }
  read_pages(edit orders, 100, edit found)
  expect found == lines.bytes
}
