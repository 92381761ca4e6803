import io
import system { FakeDisk }
import ./mistakes { Input }
import ./seals { Damaged }
import ./source { Source }
import ./plain_plan { PlanOutcome, plain_plan_outcome, with_dates }
import ./plain_sweep { Files, random_files }

with Fs, Disk, FileInfo, FileControl = FakeDisk.new()

fn open_rows(input: Input, text: Str) -> Source {
  Fs.files[input.name] = concat([input.plan_header, "\n", text])
  source.open(input, "./{input.name}", :plan)
}

fn open_files(files: Files) -> Sources {
  Sources {
    parts: open_rows(:parts, files.parts),
    bill: open_rows(:bill, files.bill),
    orders: open_rows(:orders, files.orders),
  }
}

fn small_budget(max_posts: Int) -> PlanBudget {
  PlanBudget {
    max_posts,
    schedule_bytes: 20 * max_posts,
    max_runs: 4,
    piece_bytes: 50,
    page_bytes: 30,
  }
}

// It fails only if the disk does.
fn outcome(take sources: Sources, budget: PlanBudget) -> PlanOutcome {
  var reported = List<BadLine>(), text = List<u8>()
  var lines = run(sources, :every_need, "/tmp", budget, bad => reported.push(bad)) catch failure {
    return match failure {
      ComponentsAhead(_) => :bad_lines(reported)
      BadLine(bad) => :bad_lines(reported + [bad])
      BadTotal(bad) => :bad_total(bad)
      io.Error(e) => fail e
      Damaged(_) => panic("a temporary file didn't read back")
    }
  }

  lines.read(lines.unread, edit text)
  :planned(text.utf8_lossy())
}

type FactorySize = Int where 0 <= it <= 100

test "the plan is the plain one's, or has the same mistake, whatever the memory" (
  seed: u64,
  size: FactorySize,
) {
  files = with_dates(random_files(seed, size), seed)
  expected = plain_plan_outcome(files)
  for max_posts in [1, 7, 10_000] {
    expect outcome(open_files(files), small_budget(max_posts)) == expected
  }
}
