// The pages of an input file that are read ahead of the sweep. One worker reads at a time, so the
// file is read in order, but pages are parsed side by side and may be finished in any order.
import ../common/mistakes { Input }
import ../common/source { Source }
import ./page { Page }

pub type Feed {
  pub readonly is_stream: Bool,
  pub readonly input: Input,
  source: Source?,     // none while a worker has it, and after the last page
  unmade_pages: Size,  // how many more there may be
  free: List<Page> = [],
  ready: List<Page> = [],
  started: Int = 0,
  taken: Int = 0,
  is_over: Bool = false,
}

pub fn Feed.new(take source: Source, max_pages: Size) -> Feed {
  Feed { is_stream: source.is_stream(), input: source.input, source, unmade_pages: max_pages }
}

// How many pages the sweep has yet to take, of those that have been started.
pub fn Feed.lead(self) -> Int { @started - @taken }

pub fn Feed.can_read(self) -> Bool {
  @source is not none and (@unmade_pages > 0 or not @free.is_empty())
}

// Lends the source, with the page to read into.
pub fn Feed.start_read(edit self) -> (Source, Page) {
  require @can_read()

  if @free.is_empty() { @unmade_pages -= 1 }
  var next = @free.pop() else Page { input: @input }
  next.number = @started
  @started += 1
  (@source.take() else panic("the source is in use"), next)
}

pub fn Feed.take_source(edit self) -> Source? { @source.take() }

pub fn Feed.return_source(edit self, take source: Source) { @source = source }

pub fn Feed.add(edit self, take parsed: Page) { @ready.push(parsed) }

// Returns the next page in the file's order, if it's ready.
pub fn Feed.take_next(edit self) -> Page? {
  next = @ready.swap_remove(try @ready.find_where(parsed => parsed.number == @taken))
  @taken += 1
  if next.is_last { (@is_over, @free) = (true, []) }
  next
}

pub fn Feed.recycle(edit self, take used: Page) {
  if not @is_over { @free.push(used) }
}
