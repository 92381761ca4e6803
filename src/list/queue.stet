// The priority queue that carries demand forward to the parts that the sweep hasn't reached.
//
// New demand is sent in parcels to a heap in memory, which other workers fill and spill (see
// intake.stet). The sorted runs come back here, where the sweep reads them.
import ../common/checksum { Checksum }
import ../common/demand { Demand, Part, total_for }
import ./board { Shared }
import ./buckets { Block, in_blocks, in_pairs }
import ./budget { Budget }
import ./intake { Delivery, Parcel }
import ./links { Links }
import ./page { Page }
import ./radix_heap { Bucket, fetch, pair_at }
import ./run_set { RunSet }
import ./runs { Run }
import ./totals { Totals, has_only_added, sum_for }
import ./windows { total_at }
import ./workers { Worker }

// For the claims, it remembers what has been posted, and the last part number that it has delivered
// for. Callers have to prove that they only post beyond that, so that no demand comes too late.
pub type Queue {
  parcel_size: Int,
  runs: RunSet,
  outbox: List<Demand> = [],
  checksum: Checksum = Checksum.new(),  // of what has been posted, apart from whole pages
  pub readonly history: ProofOnly<History> =
    proof_only(History { demands: [], pages: [], delivered: -1 }),
}

pub spec data History { demands: List<Demand>, pages: List<Links>, delivered: Int }

// How much of `part` has been posted in all.
pub spec fn Queue.posted(self, part: Int) -> Int {
  total_for(@history.demands, part) + @history.pages.sum(links => links.waiting(links.groups, part))
}

pub spec fn Queue.delivered(self) -> Int { @history.delivered }

// Merged runs are kept in `folder`.
pub fn Queue.new(folder: Path, budget: Budget) -> Queue {
  claim result.delivered() == -1

  Queue { parcel_size: budget.parcel_size, runs: RunSet.new(folder, budget) }
}

// The demand stays in the outbox, so call `send_if_full` from time to time.
pub inline fn Queue.post(edit self, demand: Demand) {
  proved require demand.part > @delivered()
  claim @outbox == old @outbox + [demand]
  claim identical(@history, History { ..old @history, demands: old @history.demands + [demand] })

  @outbox.push(demand)
  @checksum.add(demand.part, demand.quantity)
  @history = proof_only(History { ..@history, demands: @history.demands + [demand] })
}

// Posts the demand that's waiting in a packed page's groups before `end`.
pub fn Queue.post_links(edit self, edit links: Links, end: Size) {
  proved require links.is_packed and links.waits_beyond(end, @delivered())
  claim @delivered() == (old self).delivered() and links.first_unposted == end
  claim every part: Part {
    @posted(part) == (old self).posted(part) + (old links).waiting(end, part)
  }

  size = @outbox.size
  links.post_before(end, edit @outbox)
  @checksum = @checksum.plus(checksum.of_demands(@outbox[size..]))
  @history = proof_only(History { ..@history, demands: @history.demands + @outbox[size..] })
}

pub inline fn Queue.send_if_full(edit self, edit worker: Worker) {
  claim identical(@history, old @history)

  if @outbox.size >= @parcel_size { @send(edit worker) }
}

// Takes a page that the sweep has been through, and posts the demand that's left in its links.
pub fn Queue.post_page(edit self, take page: Page) {
  proved require page.links.waits_beyond(page.links.groups, @delivered())
  claim @delivered() == (old self).delivered()
  claim every part: Part {
    @posted(part)
      == (old self).posted(part) + (old page).links.waiting((old page).links.groups, part)
  }

  claim if (old page).links.is_packed { Shared.post called }
  claim before Shared.post(parcel) {
    parcel.load is :links(sent) and identical(sent.links, (old page).links)
  }

  if not page.links.is_packed { return Shared.recycle_page(page) }
  @history = proof_only(History { ..@history, pages: @history.pages + [page.links] })
  @add_runs(Shared.post(Parcel.of_page(page)))
}

// Moves all the demand for the span that has just been opened to its totals.
pub fn Queue.deliver(edit self, edit totals: Totals, edit worker: Worker) {
  claim has_only_added(old totals, totals)
  claim identical(@history, History { ..old @history, delivered: totals.end })

  // The outbox is sent before the span is asked for, and the runs are read after the last has come.
  claim before Shared.request(limit) { limit == old totals.end and Queue.send returned _ }
  claim if succeeds { Shared.request called and @runs.are_beyond(totals.end) }

  @history = proof_only(History { ..@history, delivered: totals.end })
  @send(edit worker)
  Shared.request(totals.end)

  // The runs at hand are read while the rest is on its way. What they have for later spans stays in
  // the outbox until then.
  @runs.deliver(edit totals, edit @outbox)
  Delivery { buckets, runs } = worker.work_until(none, () => Shared.take_delivery())
  var emptied = List<Block>()
  for bucket in take buckets {
    add_bucket(bucket, edit totals)
    emptied.append(take bucket.blocks)
  }

  @add_runs(runs)
  @runs.deliver(edit totals, edit @outbox)
  Shared.end_delivery(emptied, @runs.take_finished())
}

// Returns the checksum of all that has been posted, once it has all been delivered.
pub fn Queue.posted_checksum(self) -> Checksum { @checksum.plus(Shared.pages_checksum()) }

fn Queue.send(edit self, edit worker: Worker) {
  claim if succeeds and old @outbox.size > 0 { Shared.post called }
  claim before Shared.post(parcel) { parcel.load is :demands(sent) and sent == old @outbox }

  if @outbox.is_empty() { return }
  demands = replace(edit @outbox, worker.work_until(none, () => Shared.take_outbox()))
  @outbox.reserve_exact(@parcel_size)
  @add_runs(Shared.post(Parcel.of_demands(demands)))
}

fn Queue.add_runs(edit self, take runs: List<Run>) {
  for run in take runs { @runs.add(run) }
}

simd fn add_bucket(bucket: Bucket, edit totals: Totals) {
  claim has_only_added(old totals, totals)
  claim every part: Part {
    sum_for(totals.added, part) == sum_for(old totals.added, part) + bucket.total(part)
  }

  for index, block in bucket.blocks {
    invariant every part: Part {
      sum_for(totals.added, part)
        == sum_for(old totals.added, part)
          + in_blocks(bucket.blocks[..index], bucket.is_near, bucket.key(part))
    }

    if bucket.blocks.get(index + 1) is some(next) { fetch(next) }
    if bucket.is_near {
      add_near(bucket.floor, block, edit totals)
    } else {
      add_far(block, edit totals)
    }
  }
}

inline fn add_near(window: Part, block: [u64], edit totals: Totals) {
  claim has_only_added(old totals, totals)
  claim every part: Part {
    sum_for(totals.added, part) == sum_for(old totals.added, part) + total_at(block, part - window)
  }

  totals.add_entries(window, block.size, at => block[at])
}

inline fn add_far(block: [u64], edit totals: Totals) {
  require block.size % 2 == 0
  claim has_only_added(old totals, totals)
  claim every part: Part {
    sum_for(totals.added, part) == sum_for(old totals.added, part) + in_pairs(block, part)
  }

  for pair in 0..block.size / 2 { totals.add(pair_at(block, pair)) }
}
