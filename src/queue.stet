// The priority queue that carries demand forward to the parts that the sweep hasn't reached.
//
// New demand is sent in parcels to a heap in memory, which other workers fill and spill (see
// intake.stet). The sorted runs come back here, where the sweep reads them.
import ./board { Shared }
import ./budget { Budget }
import ./demand { Demand }
import ./intake { Delivery, Parcel }
import ./links { Links }
import ./page { Page }
import ./radix_heap { Block, Bucket, fetch, for_each_demand }
import ./run_set { RunSet }
import ./runs { Run }
import ./totals { Totals }
import ./workers { Worker }

pub type Queue { parcel_size: Int, runs: RunSet, outbox: List<Demand> = [] }

// Merged runs are kept in `folder`.
pub fn Queue.new(folder: Path, budget: Budget) -> Queue {
  Queue { parcel_size: budget.parcel_size, runs: RunSet.new(folder, budget) }
}

// The demand stays in the outbox, so call `send_if_full` from time to time.
pub inline fn Queue.post(edit self, demand: Demand) { @outbox.push(demand) }

// Posts the demand that's waiting in a packed page's groups before `end`.
pub fn Queue.post_links(edit self, edit links: Links, end: Size) {
  links.post_before(end, edit @outbox)
}

pub inline fn Queue.send_if_full(edit self, edit worker: Worker) {
  if @outbox.size >= @parcel_size { @send(edit worker) }
}

// Takes a page that the sweep has been through, and posts the demand that's left in its links.
pub fn Queue.post_page(edit self, take page: Page) {
  if not page.links.is_packed { return Shared.recycle_page(page) }
  @add_runs(Shared.post(Parcel { floor: page.links.lowest_component, load: :links(page) }))
}

// Moves all the demand for the span that has just been opened to its totals.
pub fn Queue.deliver(edit self, edit totals: Totals, edit worker: Worker) {
  claim totals.last_collected == old totals.last_collected

  @send(edit worker)
  Shared.request(totals.end)

  // The runs at hand are read while the rest is on its way. What they have for later spans stays in
  // the outbox until then.
  @runs.deliver(edit totals, edit @outbox)
  Delivery { buckets, runs } = worker.work_until(none, () => Shared.take_delivery())
  var emptied = List<Block>()
  for bucket in take buckets {
    add_bucket(bucket, edit totals)
    emptied.append(take bucket.blocks)
  }

  @add_runs(runs)
  @runs.deliver(edit totals, edit @outbox)
  Shared.end_delivery(emptied, @runs.take_finished())
}

fn Queue.send(edit self, edit worker: Worker) {
  floor = @outbox.min_by(demand => demand.part)?.part else return
  demands = replace(edit @outbox, worker.work_until(none, () => Shared.take_outbox()))
  @outbox.reserve_exact(@parcel_size)
  @add_runs(Shared.post(Parcel { floor, load: :demands(demands) }))
}

fn Queue.add_runs(edit self, take runs: List<Run>) {
  for run in take runs { @runs.add(run) }
}

simd fn add_bucket(bucket: Bucket, edit totals: Totals) {
  claim totals.last_collected == old totals.last_collected

  for index, block in bucket.blocks {
    if bucket.blocks.get(index + 1) is some(next) { fetch(next) }
    if bucket.is_near {
      totals.add_entries(bucket.floor, block.size, at => block[at])
    } else {
      for_each_demand(bucket, block, demand => totals.add(demand))
    }
  }
}
