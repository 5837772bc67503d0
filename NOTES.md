# Notes

## Open questions
- **Can the switch add a checksum to each record?** Without one, a damaged call that still validates
  is billed as it reads. About one in eight random one-byte faults in a call gives a wrong number or
  start time, with no damage reported and a trailer that agrees. Bytes lost across two calls can also
  bill the first caller for the second's duration, and then only the totals show it.
- **Should a stray header or trailer end the batch?** It does, because the calls after it may be left
  over from an older file and already billed. They are reported as one damaged range, which the
  loader can pass in again as a batch of its own. This is the known exception to rule 4. One old
  call before the header, a header that's written twice, or an old trailer in the middle holds up
  all that follows. So, very rarely, does one bad byte that spells a header with the digits after
  it. The alternative is to read on, and rely on the loader to remove calls that it has billed.
- **Can a switch put a whole record inside another, as in a vendor field?** We assume it can't. Such
  a call is byte for byte what's left when a call loses its end and takes in the next record. So the
  inner record is believed, even in an undamaged batch, and damage is reported before it. An inner
  call is billed as well as the outer one, and an inner header or trailer is a stray one. A huge
  sequence number can also spell a record, together with the calling number, and then its call is
  held up. If this can happen, the layout needs a checksum, or the totals have to choose.
- **What is the switch's real layout?** SPEC.md calls it made-up and doesn't give it, so this
  project defines one, in README.md.
- **Who removes repeated calls?** We assume the loader does, since only it sees other batches. A
  record that appears twice is returned twice, with its sequence number.

## Rules that must always hold
1. Every byte belongs to exactly one record, header, trailer, padding run or damaged range.
2. After damage, reading resumes only at a record whose required fields all validate.
3. A missing duration is never filled in, even when the trailer implies it. A call is billed only
   for the duration that is written in its own record.
4. Damage to one record never holds up an intact call elsewhere in the batch.
5. The totals are said to agree only if the calls returned add up to the trailer's count and seconds.
6. No batch, however damaged, crashes or hangs the loader.

## Other rules
- A damaged range may cover several records, and any padding after them. Its reason is the problem
  with the record at its first byte.
- A batch with no header or no trailer still gives its calls. A damaged trailer counts as none.
- A release cause that's out of range, empty or too long is reported as unreadable, and its call is
  still returned.
- A call of zero seconds is a call like any other.
- A time's seconds run from 00 to 59, so a leap second is invalid. Any year from 0000 to 9999 is
  accepted, since the library doesn't know today's date.
