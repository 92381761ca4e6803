// A worker is one core, which does jobs from the board: reading and parsing a page, pushing a
// parcel of demand, or writing a run. The sweep is a worker too, whenever it would otherwise have
// to wait.
import io
import tasks
import ./board { Job, Shared }
import ./budget { Budget }
import ./columns { Table }
import ./demand { Entry }
import ./intake { Parcel }
import ./mistakes { Input }
import ./page { Page }
import ./radix_heap { RadixHeap }
import ./runs
import ./source { Lines, Source }

pub type Worker {
  index: Int,
  budget: Budget,
  folder: Path,  // for runs
  changed: tasks.Notify,
  lines: Lines = Lines {},
  scratch: Table = Table.new(),
  entries: List<Entry> = [],
}

pub fn Worker.new(index: Int, budget: Budget, folder: Path, changed: tasks.Notify) -> Worker {
  Worker { index, budget, folder, changed }
}

// Does jobs until the sweep is over.
pub fn Worker.help(edit self) {
  loop {
    seen = Shared.change_count()
    match Shared.take_job(@index, none) {
      some(:stop) => return
      some(job) => @do(job)
      none => if not @idle(seen) { return }
    }
  }
}

pub fn Worker.next_page(edit self, input: Input) -> Page {
  next = @work_until(input, () => Shared.take_page(input))
  if next.failure is some(error) { fail error }
  next
}

// Does jobs until `pick` has a result. If a run couldn't be written it never may, so this fails.
pub fn Worker.work_until<T: Owned>(edit self, awaited: Input?, pick: fn() -> T?) -> T {
  loop {
    seen = Shared.change_count()
    if pick() is some(picked) { return picked }
    if Shared.take_job(@index, awaited) is some(job) {
      @do(job)
    } else if Shared.spill_failure() is some(error) {
      fail error
    } else if not @idle(seen) {
      fail io.error(@folder, :canceled)
    }
  }
}

// Waits for the board to change. Returns false if the task was canceled.
fn Worker.idle(self, seen: Int) -> Bool {
  @changed.wait_until(forever, () => Shared.change_count() != seen)
}

fn Worker.do(edit self, take job: Job) {
  match take job {
    :read(source, page) => @read(source, page)
    :push(heap, parcel) => @push(heap, parcel)
    :spill(heap) => @spill(heap)
    :stop => {}
  }
}

// The next worker can read while this one parses.
fn Worker.read(edit self, take source: Source, take page: Page) {
  source.read(@budget.page_bytes(source.input), edit @lines) catch error {
    return Shared.end_read(Page { input: page.input, number: page.number, failure: error })
  }

  page.is_last = source.is_finished
  if not page.is_last { Shared.return_source(source) }
  page.parse(@lines, edit @scratch)
  Shared.end_read(page)
}

fn Worker.push(edit self, take heap: RadixHeap, take parcel: Parcel) {
  match take parcel.load {
    :demands(demands) => {
      for demand in demands { heap.push(demand) }
      Shared.end_push(heap, none)
    }
    :links(sent) => {
      var page = sent
      page.links.push_to(edit heap, edit @entries)
      Shared.end_push(heap, page)
    }
  }
}

fn Worker.spill(self, take heap: RadixHeap) {
  run = runs.write(edit heap, @folder) catch error { return Shared.fail_spill(error) }
  Shared.end_spill(heap, run)
}
