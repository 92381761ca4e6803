# Notes

## Open questions
- SPEC.md gives no file formats. They're three CSV files of whole numbers: parts, bill and orders.
  Are there fractional quantities, such as metres of cable? For now they need a smaller unit.
- SPEC.md doesn't say which parts are bought. Here a part with no row of its own in the bill is
  bought, and every other part is made. Both kinds are rounded up to lots.
- SPEC.md says that a component ahead of its assembly "is reported", and not whether the run goes
  on. Its demand would come too late to count, so here the run gives no list.

## Rules that must always hold
1. A part is processed once, after all demand for it has arrived, so its stock is subtracted once.
2. Each order is the smallest whole number of lots that covers the shortage.
3. A component that's listed ahead of its assembly is reported.
4. No demand is lost or counted twice, so the list is the same however little memory there is.
5. A run that fails gives no purchase list, not even part of one.
6. Memory doesn't grow with the bill, and every file is read and written from front to back.
