# Notes

## Rules that must always hold
In salvaging, and so in the report on each copy that's reconciled:

1. Every byte belongs to exactly one record, header, trailer, padding run or damaged range.
2. After damage, reading resumes only at a record whose required fields all validate.
3. A missing duration is never filled in, even when the trailer implies it. A call is billed only
   for the duration that is written in its own record. That's the record that the bytes spell, even
   if lost bytes joined two.
4. Damage to one record never holds up an intact call elsewhere in the batch. Every believable call
   before the trailer that ends the batch is returned, whatever strays lie around it. If no trailer
   ends the batch, every believable call is returned. README.md says which trailer ends it.
5. A report has at most one header and one trailer. Its totals are compared only with that trailer,
   and are said to agree only if the calls returned add up to its count and seconds.
6. No batch, however damaged, crashes or hangs the program that calls the library.

In reconciling, which holds up disputed and out-of-range calls on purpose:

7. Every number in the range is exactly one of billed, disputed or missing. None is billed twice,
   and none outside the range is billed.
8. A billed call is, in every value, one record of one copy, and no other version of it is in as
   many copies.
9. Neither the order of the copies nor release causes change which numbers are billed, disputed or
   missing, the billed totals, or their comparison with the trailer. Nor does the order change which
   versions are billed, a bill's readable cause, or what's asked for again.
10. Something is asked for again exactly when the trailer doesn't agree. Every disputed or missing
    number is asked for, and none twice or outside the range.
11. Time and memory follow the size of the copies, and never that of the range.

In both jobs of the sample loader:

12. A start time that's printed depends on its record alone.

## Other rules
- A damaged range may cover several records, and any padding after them. Its reason is the problem
  with the record at its first byte.
- A batch with no header or no trailer still gives its calls. A damaged trailer counts as none.
- A release cause that's out of range, empty or too long is reported as unreadable, and its call is
  still returned.
- A call of zero seconds is a call like any other.
- A time's seconds run from 00 to 59, so a leap second is invalid. Any year from 0000 to 9999 is
  accepted, since the library doesn't know today's date.
- In reconciling, one instant in two zones makes two versions. The zones +0000 and -0000 read the
  same, so they make one.
- Two copies have the same trailer if both of its totals read the same.
- The library reconciles an empty list of copies, and finds the whole range missing. Only the sample
  loader refuses that.
- The sample loader's FIRST and LAST may have leading zeros, and are still decimal.
