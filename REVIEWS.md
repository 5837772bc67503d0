# Reviews

## 2027-01-07, at 2092f46: no bug found

### What was tried
All of it ran on a release build, through the loader or from C.
- 10,000 drawn sets of up to five copies, salvaged and reconciled, against a new model that was written
  from README.md. They had every form of length, the edges of each value, records inside vendor fields,
  tied versions and causes, and bytes that were changed, lost, wiped, repeated or cut off. Every line
  and exit code matched. Reasons for damage were compared only for strays and for what follows the
  trailer.
- All 10,200 one-byte faults in one call. None held up the call before it or after it.
- Three copies of a million calls, with the numbers spaced in five ways, with a million versions of one
  number, and with 127 causes for each number. Each took 1 to 4 s, and a million copies took 3 s.
- 25 MB of calls whose release causes run to the end of the input, in linear time, and a 5 GB batch.
- Eight threads at once, null and empty input, too little memory, a full disk, and bad arguments.

### For the owner to decide
Each of these is as README.md or NOTES.md says, but could hurt. C1, C1/16, D1 and T are as in the ticket
on release causes: call 1 of 60 s, the same with cause 16, call 1 of 90 s, and a trailer that fits.
Semicolons part the copies.

1. **One call can be billed twice, under two numbers, with exit code 0.** Calls 1 and 2 both last 60 s,
   and have different callers. Lose the 37 bytes after call 1's sequence number, and its number is
   joined to call 2's fields. The report shows no damage, and only 2 is missing. Once 2 is resent, its
   caller is billed for both, and "the trailer agrees". Should a bill say how many copies gave it, so
   that the loader can ask again for a short copy's calls?
2. **A call can get the next call's duration.** Lose the 37 bytes after call 1's called number, and it's
   returned with call 2's 3600 s in place of its own 60 s, with no damaged range. The trailer differs,
   but README.md's `load` example has billed it by then. Is that within rule 3 of NOTES.md?
3. **A batch can fail to agree with nothing to ask for.** D1, T bills 90 s, and differs by -30 s, with
   no number missing or disputed. README.md's `merge` example then bills nothing and asks for nothing.
   It does the same if the only trailer is lost, or two tie. Should it ask for the whole batch?
4. **A cause that only an outvoted call has is dropped,** which is the open question in NOTES.md.
   C1, T; C1; D1/41 bills no cause, though the ticket says that one copy is enough. C1/41, T; C1; D1/16
   bills 41, though the ticket's tie gives 16. Both exit with 0.
5. **One damaged copy can decide a cause, with exit code 0.** Two copies of C1 end with the vendor
   field `90 01 11`, and in a third its tag has become `89`. The bill has cause 17, which the switch
   never wrote. C1/17, T; C1/1, which is one flipped bit, bills cause 1, and nothing marks it as a
   guess. Should a bill say that its copies disagreed?
6. **The wrong file can be billed, with exit code 0.** A copy whose header names another switch and
   batch supplied a missing call 1 of the same length. A file with a wrong calling number, passed twice,
   outvoted the good copy. Should the loader refuse another batch's header, or the same file twice?
7. **An old trailer can hold up a whole batch.** One just before the header does. So does T(0, 0), from
   an empty batch, just after the header, and then the totals "agree" at 0 calls. The loader exits with
   1, and the rest can be passed in again, but `load` returns true for the second.
