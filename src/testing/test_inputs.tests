// Puts a test's input files on its fake disk.
import system { FakeDisk }
import ../common/mistakes { Input, Mode }
import ../common/source { Source, Sources }

with Fs, Disk, FileInfo, FileControl = FakeDisk.new()

// The text of each file, after its header.
pub data Files { parts: Text, bill: Text, orders: Text }

// In these two, the rows are separated by spaces.
pub fn as_lines(rows: Str) -> Text { rows.words().map(row => "{row}\n").join("") }

pub fn files_of(parts: Str, bill: Str, orders: Str) -> Files {
  Files { parts: as_lines(parts), bill: as_lines(bill), orders: as_lines(orders) }
}

pub fn open_files(files: Files, mode: Mode) -> Sources {
  Sources {
    parts: open_rows(:parts, files.parts, mode),
    bill: open_rows(:bill, files.bill, mode),
    orders: open_rows(:orders, files.orders, mode),
  }
}

fn open_rows(input: Input, text: Str, mode: Mode) -> Source {
  Fs.files[input.name] = concat([input.header_in(mode), "\n", text])
  source.open(input, "./{input.name}", mode)
}
