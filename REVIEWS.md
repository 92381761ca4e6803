# Reviews

## 2027-01-07, at d489e7d

**No bug was found:** no wrong list or plan, no panic, no hang and no run over its memory.

### What was tried
All of it was on the built program.

- About 1,700 generated bills against an independent model, as lists, plans and plans by date, in 1M
  to 256M, on one to four cores, from files and pipes. They had up to 100,000 parts, numbers up to
  2^63 - 1, gaps of every size, CR LF, blank lines, leading zeros and many ties.
- About 1,600 more with up to three bad fields, missing rows or repeated rows. Files and pipes gave
  the same messages, and so did the list, the plan and the plan by date.
- Time and peak memory on up to 48 million rows, 20 million orders, a chain 3 million deep, and 2
  million components that are ahead of their assemblies, which were all reported.
- Odd and limiting dates and options, links, named pipes, a slow reader, the program piped into
  itself, and inputs that are renamed over, removed, extended or rewritten during a run.
- Temporary files that are damaged or cut short during `--plan --by-date`, a missing `--temp`, a
  full output, and low limits on open files and on a file's size.

### For the owner to decide
README.md or NOTES.md names each of these, or implies it. Each gives exit 0 and a list that could
hurt a buyer, so the worst is first.

1. **An input that's cut at the end of a line.** Without the last two lines of example/bill.csv, the
   list says to buy 40 wheels, no spokes and 100 bolts, and not 1,500 spokes and 200 bolts. A plan
   goes the same way, and so does a pipe whose writer fails there. An earlier ticket accepted this.
2. **A row with a quantity of 0 takes a bought part off the list.** Add `20,21,0` to the example's
   bill, and the 1,500 spokes vanish without a word, since they now count as made, from nothing.
   `20,999,0` does the same to the plan, though there's no part 999. Should a part that's short be
   reported if all its rows have a quantity of 0?
3. **Repeated rows of the bill add up.** With every row of the example's bill given twice, as a bad
   export might, the list says to buy 5,000 spokes and 500 bolts.
4. **An input that's rewritten in place and keeps its size and time isn't noticed.** A bill of a
   million rows was written over with other quantities during a plan, and its time was put back.
   The plan wasn't that of the bill that the run began with. Without the old time, it's refused.

In two places the pages promise more than the program does. Neither gives a wrong list.

5. **A plan's room in `--temp` leaves out the orders.** README.md counts only the printed plan and
   the rows of the bill. With 10 parts, 10 rows and 15 million orders over a year, that comes to
   under 1 MB. The run took 478 MB, and 664 MB with `-m 1M`, which is about 40 bytes for each order
   that spills. A folder that's sized by README.md would fill up.
6. **A blank line before the header is refused,** with "expected the header" and exit 1. NOTES.md
   says that blank lines are accepted, which holds only after the header.
