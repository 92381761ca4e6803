# Notes

What's said here of the list goes for the plan too, with or without `--by-date`.

## Open questions
None.

## Rules that must always hold
1. A part is processed once, after all demand for it has arrived, so its stock is subtracted once.
2. Each order is the smallest whole number of lots that covers the shortage.
3. Every component that's listed ahead of its assembly is reported, even if nothing needs it. That
   includes a part that's its own component, so no cycle gets through.
4. No demand is lost or counted twice, so the list is the same however little memory there is, and
   on any number of cores.
5. A sweep that fails gives no list, not even part of one. It always fails on an input that stops
   partway through a line.
6. Memory doesn't grow with the bill or the orders, and every file is read and written from front to
   back.
7. When a run succeeds, every part that's short is either bought, or made from at least one
   component.
8. A damaged temporary file never gives a wrong line.
9. A need or an order is refused as too large if, and only if, it's above 9223372036854775807, so
   none wraps around. In a plan, that goes for each date's, and not for their sum.
10. Nothing in a plan comes late or early. By every date, a part's stock and the orders that have
    arrived cover all its needs so far, and no lot arrives before the date that needs it.
11. For each part, the plan adds up to the list for the same stock, lots, bill and orders, whenever
    both succeed.
12. `--by-date` prints each line of the plan exactly once, unchanged, and no others. A buyer who
    reads from the top never comes to an order that has to be placed sooner than one above it.
13. One writer that follows README.md's order gets the output, messages and exit code that the same
    bytes give from files, and the run never hangs, whatever mistakes the input has.

## Other rules

### What's accepted
- A number is digits only, from 0 to 2^63 - 1, and a lot size is at least 1.
- The header has to be the first line, and may begin with a byte-order mark. Blank lines are
  accepted only after it. Quotes, spaces and lines of over 1,024 bytes aren't accepted.
- Repeated orders and repeated rows of the bill add up. A quantity of 0 needs nothing.
- Every assembly has to be in the list of parts. A component or an ordered part that isn't there is
  reported only if some of it is needed, and without a line number.

### Which mistake is reported
- After a component that's ahead, only the rest of BILL is checked, as far as its first unreadable
  line. Whatever a pipe sends as PARTS meanwhile is thrown away, and the run doesn't wait for its
  end.
- Any other mistake ends the run at once. Of two, it's the one that the sweep reaches first,
  whatever the memory or the cores.
- A wrong header is reached when its file is first needed: the orders, then the parts, and then the
  bill.
- A last line with no line break is reported as that, whatever is in it, unless it's too long or is
  a wrong header. It's reached when any other unreadable line in its place would be.
- A total that's too large is reached at its part. A row of the bill that by itself needs too many
  of a component, in a plan on any one date, is reached at that row.
- A part whose rows all have a quantity of 0, and that's short, in a plan on any date, is reached
  once the sweep has seen a later assembly or the end of BILL. So a mistake in those rows, or an
  unreadable line or an earlier assembly straight after them, comes first.
- In a plan, a part's dates are checked earliest first, and before its rows of the bill. On one
  date, a need or an order that's too large comes before an `order_by` that's too early.

### Files
- An input file counts as changed if its size or its modification time changes between the start of
  the run and its last read, even if it has only grown. One that's renamed over or removed is read
  as it was.
- If printing the list fails partway, the exit code isn't 0.
- If the file in which the list waits is cut short, that counts as damage, and gives 101 once the
  whole lines before it have been printed. The same goes for the files of `--by-date`'s sort.
- A temporary folder that fills up during that sort gives 2 and no plan.
- Temporary files have no names, so a run that's killed leaves no data behind. Up to about 240 files
  may be open at once.
