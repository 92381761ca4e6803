# Reviews

## 2027-01-07, at d489e7d

**No bug was found:** no wrong list or plan, no panic, no hang and no run over its memory.

### What was tried
All of it was on the built program.

- About 1,700 generated bills against an independent model, as lists, plans and plans by date, in 1M
  to 256M, on one to four cores, from files and pipes. They had up to 100,000 parts, numbers up to
  2^63 - 1, gaps of every size, CR LF, blank lines, leading zeros and many ties.
- About 1,600 more with up to three bad fields, missing rows or repeated rows. Files and pipes gave
  the same messages, and so did the list, the plan and the plan by date.
- Time and peak memory on up to 48 million rows, 20 million orders, a chain 3 million deep, and 2
  million components that are ahead of their assemblies, which were all reported.
- Odd and limiting dates and options, links, named pipes, a slow reader, the program piped into
  itself, and inputs that are renamed over, removed, extended or rewritten during a run.
- Temporary files that are damaged or cut short during `--plan --by-date`, a missing `--temp`, a
  full output, and low limits on open files and on a file's size.

### For the owner to decide
README.md or NOTES.md names each of these, or implies it. Each gives exit 0 and a list that could
hurt a buyer, so the worst is first.

1. **An input that's cut at the end of a line.** Without the last two lines of example/bill.csv, the
   list says to buy 40 wheels, no spokes and 100 bolts, and not 1,500 spokes and 200 bolts. A plan
   goes the same way, and so does a pipe whose writer fails there. An earlier ticket accepted this.
2. **A row with a quantity of 0 takes a bought part off the list.** Add `20,21,0` to the example's
   bill, and the 1,500 spokes vanish without a word, since they now count as made, from nothing.
   `20,999,0` does the same to the plan, though there's no part 999. Should a part that's short be
   reported if all its rows have a quantity of 0?
3. **Repeated rows of the bill add up.** With every row of the example's bill given twice, as a bad
   export might, the list says to buy 5,000 spokes and 500 bolts.
4. **An input that's rewritten in place and keeps its size and time isn't noticed.** A bill of a
   million rows was written over with other quantities during a plan, and its time was put back.
   The plan wasn't that of the bill that the run began with. Without the old time, it's refused.

In two places the pages promise more than the program does. Neither gives a wrong list.

5. **A plan's room in `--temp` leaves out the orders.** README.md counts only the printed plan and
   the rows of the bill. With 10 parts, 10 rows and 15 million orders over a year, that comes to
   under 1 MB. The run took 478 MB, and 664 MB with `-m 1M`, which is about 40 bytes for each order
   that spills. A folder that's sized by README.md would fill up.
6. **A blank line before the header is refused,** with "expected the header" and exit 1. NOTES.md
   says that blank lines are accepted, which holds only after the header.

## 2027-01-07, at 126bba1

**Two bugs were found.** Both take one writer that feeds PARTS and BILL through pipes, in step, as
README.md allows, and a component that's ahead of its assembly. No list or plan was wrong.

### Bugs
Both use this writer, write.sh. It sends a chain of 100,000 parts, each followed by its row of the
bill. Two of the rows have a component that's ahead.

    exec 3> parts 4> bill
    echo "part,stock,lot${1:+,lead}" >&3
    echo assembly,component,quantity >&4
    for i in $(seq 99999); do
      case $i in 5 | 99999) component=1 ;; *) component=$((i + 1)) ;; esac
      echo "$i,0,1${1:+,0}" >&3
      echo "$i,$component,1" >&4
    done
    echo "100000,0,1${1:+,0}" >&3

The right answer to both is exit 1 with these two messages. NOTES.md says that every component
that's ahead of its assembly is reported, in a plan too. It's what the same bytes give from files,
or from pipes that have their own writers. With the two rows mended, this writer's runs succeed.

    sweep: bill:6: component 1 is listed ahead of its assembly 5
    sweep: bill:100000: component 1 is listed ahead of its assembly 99999

1. **The list hangs.**

       mkfifo parts bill
       printf 'part,quantity\n1,1\n' > orders
       sh write.sh & tmp/sweep parts bill orders

   It printed the first message, and then neither it nor the writer ended, on one to four cores. It
   was stopped after three minutes, having used 0.1 s of processor time. So a nightly job would
   never fail or finish. A chain of 20,000 parts hangs too, and one of 100 doesn't.

2. **The plan leaves out components that are ahead.**

       printf 'part,quantity,due\n1,1,2027-03-15\n' > orders
       sh write.sh plan & tmp/sweep parts bill orders --plan

   It printed only the first message and exited with 1, and the writer died of a broken pipe.
   Nothing says that the rest of the bill went unchecked, so a user takes that row for the only one.
   `--by-date` does the same, and so does a chain of 100 parts.

### For the owner to decide
The six points of the last review are still open. This one is new.

7. **One writer can hang the list on valid input too.** It sends each part and then its rows of the
   bill, as above, and 10,000 bought parts come between two assemblies. Both then wait with no
   message. With 1,000 it works. README.md implies this, since the sweep has to see a later
   assembly, but the only cure that it gives is to close BILL after its last row. Should it say that
   "in step" means that BILL has to be one assembly ahead of PARTS?

### What else was tried
All of it was on the built program, where the last review didn't look, and none of it found a bug.

- One writer with a bad order, a bad row, a lot size of 0 or an unknown part. Each ended with exit 1
  and the right message.
- About 560 bills of up to 300,000 parts or so against an independent model, as lists, plans and
  plans by date. Their parts came in clusters at the edges of windows, regions and numbers of
  digits. Over half had mistakes, anywhere in the files, and the model said which had to be
  reported. Each was also run under valgrind, which has no AVX-512.
- Peak memory at sizes that aren't powers of two, from 9M to 520M. Lists had 20 million orders, or
  rows of one assembly, with part numbers that were dense, random or prefixed by level. Plans had 20
  million orders or 12 million rows.
- A writer or a reader that stalls for over six minutes. SIGINT, SIGTERM, SIGHUP, and stopping and
  resuming, during the sweep and the printing. One of 72 killed runs left an empty file in `--temp`.
- Closed and non-blocking standard streams, devices and folders as inputs, names that aren't ASCII
  or UTF-8, huge values of `--memory`, and odd values of $TMPDIR and `STET_CORES`.
