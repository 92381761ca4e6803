// A worker is one core, which does jobs from the board: reading and parsing a page, pushing a
// parcel of demand, or writing a run. The sweep is a worker too, whenever it would otherwise have
// to wait.
import io
import tasks
import ../common/mistakes { BadLine, Input }
import ../common/source { Lines, Source }
import ./board { Job, Shared }
import ./budget { Budget }
import ./columns { Table }
import ./intake { Loan, Parcel }
import ./page { Page, ReadFailure }
import ./radix_heap { RadixHeap }
import ./runs
import ./windows { Entry }

pub type Worker {
  index: Int,
  budget: Budget,
  folder: Path,  // for runs
  pub readonly changed: tasks.Notify,
  lines: Lines = Lines {},
  scratch: Table = Table.new(),
  entries: List<Entry> = [],
}

pub fn Worker.new(index: Int, budget: Budget, folder: Path, changed: tasks.Notify) -> Worker {
  Worker { index, budget, folder, changed }
}

// Throws away the rest of an input, once no worker is reading it.
pub fn discard(input: Input, changed: tasks.Notify) {
  :ok(taken) = changed.wait_for_item(() => Shared.take_source(input)) else return
  var rest = taken
  rest.discard()
}

// Does jobs until the sweep is over.
pub fn Worker.help(edit self) {
  var seen: Int? = none
  loop {
    match Shared.take_job(@index, none) {
      some(:stop) => return
      some(job) => {
        @do(job)
        seen = none
      }
      none => if not @idle(edit seen) { return }
    }
  }
}

pub fn Worker.next_page(edit self, input: Input) -> Page {
  claim if succeeds { result.input == input and result.links.first_unposted == 0 }

  next = @work_until(input, () => Shared.take_page(input))
  if next.failure is some(:bad_header(bad)) { fail bad }
  if next.failure is some(:unreadable(error)) { fail error }
  if next.input != input or next.links.first_unposted > 0 { panic("the page isn't a new one") }
  next
}

// Does jobs until `pick` has a result. If a run couldn't be written it never may, so this fails.
pub fn Worker.work_until<T: Owned>(edit self, awaited: Input?, pick: fn() -> T?) -> T {
  var seen: Int? = none
  loop {
    if pick() is some(picked) { return picked }
    if Shared.take_job(@index, awaited) is some(job) {
      @do(job)
      seen = none
    } else if Shared.spill_failure() is some(error) {
      fail error
    } else if not @idle(edit seen) {
      fail io.error(@folder, :canceled)
    }
  }
}

// Waits until the board's count of changes isn't `seen`, and updates that. The caller has to look
// for work again before the next call. Returns false if the task was canceled.
fn Worker.idle(self, edit seen: Int?) -> Bool {
  // Most waits are shorter than it takes to wake a core. Reading the clock is just a pause, which
  // keeps the lock free.
  for _ in 0..=@budget.spins {
    count = Shared.change_count()
    if replace(edit seen, count) != count { return true }
    for _ in 0..16 { _ = Clock.monotonic() }
  }

  count = seen else return true
  @changed.wait_until(forever, () => not Shared.lie_down(count))
}

fn Worker.do(edit self, take job: Job) {
  match take job {
    :read(source, page) => @read(source, page)
    :push(loan, parcel) => @push(loan, parcel)
    :spill(heaps) => @spill(heaps)
    :close(_) | :stop => {}
  }
}

// The next worker can read while this one parses.
fn Worker.read(edit self, take source: Source, take page: Page) {
  source.read(@budget.page_bytes(source.input), edit @lines) catch e {
    failure: ReadFailure = match e {
      BadLine(bad) => :bad_header(bad)
      io.Error(error) => :unreadable(error)
    }

    // It stays open, or a pipe's writer could die before it has sent a mistake that comes sooner.
    Shared.return_source(source)
    return Shared.end_read(Page { input: page.input, number: page.number, failure })
  }

  (page.reader, page.is_last) = (@index, source.is_finished)
  if not page.is_last { Shared.return_source(source) }
  page.parse(@lines, edit @scratch)
  Shared.end_read(page)
}

fn Worker.push(edit self, take loan: Loan, take parcel: Parcel) {
  var load = parcel.into_load()
  from_page = load.push_to(edit loan.heap, edit @entries, () => Shared.take_blocks())
  Shared.end_push(loan, load, from_page)
}

fn Worker.spill(self, take heaps: List<RadixHeap>) {
  run = runs.write(
    edit heaps,
    @folder,
    () => Shared.take_spill_blocks(),
    blocks => Shared.release_spilled(blocks),
  ) catch error {
    return Shared.fail_spill(error)
  }

  Shared.end_spill(heaps, run)
}
