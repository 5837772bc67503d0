# Reviews

## 2027-01-07, at 2092f46: no bug found

### What was tried
All of it ran on a release build, through the loader or from C.
- 10,000 drawn sets of up to five copies, salvaged and reconciled, against a new model that was written
  from README.md. They had every form of length, the edges of each value, records inside vendor fields,
  tied versions and causes, and bytes that were changed, lost, wiped, repeated or cut off. Every line
  and exit code matched. Reasons for damage were compared only for strays and for what follows the
  trailer.
- All 10,200 one-byte faults in one call. None held up the call before it or after it.
- Three copies of a million calls, with the numbers spaced in five ways, with a million versions of one
  number, and with 127 causes for each number. Each took 1 to 4 s, and a million copies took 3 s.
- 25 MB of calls whose release causes run to the end of the input, in linear time, and a 5 GB batch.
- Eight threads at once, null and empty input, too little memory, a full disk, and bad arguments.

### For the owner to decide
Each of these is as README.md or NOTES.md says, but could hurt. C1, C1/16, D1 and T are as in the ticket
on release causes: call 1 of 60 s, the same with cause 16, call 1 of 90 s, and a trailer that fits.
Semicolons part the copies.

1. **One call can be billed twice, under two numbers, with exit code 0.** Calls 1 and 2 both last 60 s,
   and have different callers. Lose the 37 bytes after call 1's sequence number, and its number is
   joined to call 2's fields. The report shows no damage, and only 2 is missing. Once 2 is resent, its
   caller is billed for both, and "the trailer agrees". Should a bill say how many copies gave it, so
   that the loader can ask again for a short copy's calls?
2. **A call can get the next call's duration.** Lose the 37 bytes after call 1's called number, and it's
   returned with call 2's 3600 s in place of its own 60 s, with no damaged range. The trailer differs,
   but README.md's `load` example has billed it by then. Is that within rule 3 of NOTES.md?
3. **A batch can fail to agree with nothing to ask for.** D1, T bills 90 s, and differs by -30 s, with
   no number missing or disputed. README.md's `merge` example then bills nothing and asks for nothing.
   It does the same if the only trailer is lost, or two tie. Should it ask for the whole batch?
4. **A cause that only an outvoted call has is dropped,** which is the open question in NOTES.md.
   C1, T; C1; D1/41 bills no cause, though the ticket says that one copy is enough. C1/41, T; C1; D1/16
   bills 41, though the ticket's tie gives 16. Both exit with 0.
5. **One damaged copy can decide a cause, with exit code 0.** Two copies of C1 end with the vendor
   field `90 01 11`, and in a third its tag has become `89`. The bill has cause 17, which the switch
   never wrote. C1/17, T; C1/1, which is one flipped bit, bills cause 1, and nothing marks it as a
   guess. Should a bill say that its copies disagreed?
6. **The wrong file can be billed, with exit code 0.** A copy whose header names another switch and
   batch supplied a missing call 1 of the same length. A file with a wrong calling number, passed twice,
   outvoted the good copy. Should the loader refuse another batch's header, or the same file twice?
7. **An old trailer can hold up a whole batch.** One just before the header does. So does T(0, 0), from
   an empty batch, just after the header, and then the totals "agree" at 0 calls. The loader exits with
   1, and the rest can be passed in again, but `load` returns true for the second.

## 2027-01-07, at bc8fd8d: one small bug in the loader, and none in the library

### Bug: the loader prints wrong start times where the machine's zone counts leap seconds
- **Input:** README.md's "Try it", with its last line run as `TZ=right/UTC dist/loader dist/damaged.ber`.
- **Right answer:** call 1 at `2027-01-06T09:30:15+01:00` and call 3 at `2027-01-06T03:32:00-05:00`, as
  README.md shows. A record has its own time and zone, so the machine's zone should play no part.
- **What it did:** it printed `09:29:48` and `03:31:33`, each 27 s early, with no warning. `--reconcile`
  does the same, and a clean batch still exits with 0. With `TZ=right/Europe/Berlin`, a call at
  `2027-01-01T00:00:10+01:00` was printed as `2026-12-31T23:59:43+01:00`.
- **How far it goes:** few machines use the `right/` zones, and 599 ordinary zones all printed the same
  times. The `unix_seconds` that the library returns is right in either kind.

### What was tried
All of it ran on a release build, and looks where the review above didn't.
- 9 million faults in 2,400 drawn batches, judged by what was written and not by a model. At every
  byte, header and trailer included, bytes were changed, lost, wiped, inserted, repeated or cut off, or
  the transfer began again. No intact call was held up, and no trailer agreed with wrong durations.
- The 7 million reasons for damage in those batches, against a new reader. All matched.
- Every date from 0000 to 9999, time of day, zone and duration, and the invalid bytes around them.
- Valgrind, the address and undefined-behavior sanitizers on the C, input that's read-only and touches
  an unmapped page, and a failure at each allocation of a reconciliation. There was no error or leak.
- Half a million calls that differ in each of ten ways, to strain hashing, and in six orders, to strain
  sorting. Six more shapes of 28 to 50 MB for the search. Each took under 2 s.
- Half a million damaged batches in one input, with each rest passed in again, in 0.6 s.
- Slow pipes, links, a link loop, a folder, files at the edges of the read buffer, a closed standard
  output, and the loader's own output as its input.

### For the owner to decide
These go on from the seven above, which still stand, and use the same names. H is a header.

8. **One bad length can return thousands of an old batch's calls.** Write a batch of 100 calls over the
   start of an old file of 5,000, and leave the file's tail. Undamaged, it gives the 100, and holds the
   tail. Change the first call's length to `7B`, and the true trailer becomes a stray: 99 new calls and
   4,899 old ones are returned. It exits with 1, but README.md's `load` example has billed them by
   then. Reconciling with a resend of the lost call bills the right 100, but finds no trailer, as in
   gap 3. Should calls after a stray trailer be marked?
9. **Two real calls can share a number, with exit code 0.** In a batch of calls 1, 2 and 3, flip one bit
   so that 3 reads as 2. Salvaging returns two different calls numbered 2, with no damage, and the
   trailer agrees. README.md has the loader remove calls that it has billed before, and one that does so
   by number loses a charge. Reconciling does notice. Should salvaging flag a repeated number?
10. **Resends that are appended to a copy don't vote, with exit code 0.** Take H, C1, T with a wrong
    calling number, and two good resends. As three files, they bill the right caller. As one file, they
    bill the wrong one, and the resends only show as "comes after the trailer". Should the loader exit
    with 1, or pass that rest in as another copy?
11. **A cause that's wiped to zeros can read as none, with exit code 0.** Give C1/17 an indefinite
    length, and zero its `89 01 11`. The call is returned with no cause, then come three bytes of
    padding, and the trailer agrees. Pricing can't tell it from a call that never had one.
12. **A few huge sequence numbers can never be billed.** An intact call numbered 971258331397, which is
    `00 E2 23 82 01 05`, is returned as call 5, after five damaged bytes. Reconciling finds it missing
    however often it's resent, and exits with 1. Do the switch's numbers ever reach twelve digits?
13. **A report can reserve twice the memory that README.md gives.** It says up to 16 times the batch's
    size, and about that much is touched. But 8 MB of stray trailers reserved 32 times, and
    `salvager_try_salvage` stopped until its heap's `limit` was above that.
