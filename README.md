# Damaged Call Record Salvager
One bad length in a phone switch's batch of call records can hold up thousands of charges. This library
lets a billing program in C get past it, and has two jobs:

- **Salvaging** decodes a batch, searches past damage for the next record, and accounts for every byte.
  It returns the calls, the damaged ranges and a comparison with the trailer's totals.
- **Reconciling** compares a batch with its resends, and says which calls to bill and which to ask the
  switch for again.

The library keeps no state. Files, pricing and the list of what's been billed stay with *your program*.
The *sample loader*, hosts/c/loader.c, is a small caller that only prints what the library returns.

## Try it
In this folder, build the library and the sample loader, and salvage a batch that has one bad length.
You need `stet`, a C compiler and `xxd`.

```sh
stet release --lib c salvager.stet -o dist/c
cc -O2 -iquote dist/c hosts/c/loader.c dist/c/*.c dist/c/libsalvager.a -pthread -o dist/loader
sed 's/#.*//' examples/damaged.hex | xxd -r -p > dist/damaged.ber
dist/loader dist/damaged.ber
```
```text
0..9 header: switch 7, batch 300
9..49 call 1: 5550100 to 1234 at 2027-01-06T09:30:15+01:00 for 125 s, cause 16
49..86 damaged: the call record has a bad length or is cut short
86..130 call 3: 5550102 to *100# at 2027-01-06T03:32:00-05:00 for 3600 s
130..134 padding
134..143 trailer: 3 calls, 3765 s
found 2 calls, 3725 s: the trailer differs by +1 calls, +40 s
```
Call 2 was damaged, so the switch resent calls 1 and 2. Reconcile the two copies of the batch, whose
calls are numbered from 1 to 3.

```sh
sed 's/#.*//' examples/resend.hex | xxd -r -p > dist/resend.ber
dist/loader --reconcile 1 3 dist/damaged.ber dist/resend.ber
```
```text
copy 1
0..9 header: switch 7, batch 300
9..49 call 1: 5550100 to 1234 at 2027-01-06T09:30:15+01:00 for 125 s, cause 16 [billed]
49..86 damaged: the call record has a bad length or is cut short
86..130 call 3: 5550102 to *100# at 2027-01-06T03:32:00-05:00 for 3600 s [billed]
130..134 padding
134..143 trailer: 3 calls, 3765 s
copy 2
0..9 header: switch 7, batch 300
9..46 call 1: 5550100 to 1234 at 2027-01-06T09:30:15+01:00 for 125 s [repeat]
46..83 call 2: 5550101 to 1234 at 2027-01-06T09:31:00+01:00 for 40 s [billed]
83..92 trailer: 2 calls, 165 s
bill 1 from copy 1 at 9
bill 2 from copy 2 at 46
bill 3 from copy 1 at 86
billed 3 calls, 3765 s: the trailer agrees
```
Numbers that aren't billed are listed among the bills, as in `missing 2 to 2` or `disputed 2`. What to
ask for again comes just before the last line, as in `ask for 1 to 2`.

| The sample loader exits with | When |
|-|-|
| 0 | The trailer agrees. In salvaging, the batch must have no damage either |
| 1 | The batch needs attention, which is any other answer |
| 2 | It can't do its job, and prints only an error. A file can't be read, the output can't be written, there's no copy, the range is refused, or a number isn't plain digits up to 9223372036854775807 |

## Salvage a batch from C
`salvage` accepts any bytes, and splits the batch into *pieces*, in order. Each is a header, a call, a
trailer, a padding run or a damaged range. dist/c/salvager.h describes the types, and
`salvager_describe` words the reason for a damaged range.

```c
#include "salvager.h"

void bill(const salvager_Call *call);
void hold(const uint8_t *bytes, size_t size, const salvager_Problem *why);

// Returns whether the calls that were billed add up to the trailer's totals.
bool load(const uint8_t *bytes, size_t size) {
  salvager_Report report = salvager_salvage((salvager_Bytes){bytes, size});
  for (size_t i = 0; i < report.pieces.size; i++) {
    const salvager_Piece *piece = &report.pieces.data[i];
    if (piece->content.kind == salvager_Content_call) bill(&piece->content.call);
    if (piece->content.kind == salvager_Content_damaged)
      hold(bytes + piece->start, piece->end - piece->start, &piece->content.damaged);
  }

  bool agrees = report.comparison.kind == salvager_Comparison_agrees;
  salvager_drop_Report(&report);
  return agrees;
}
```

### Don't bill a call twice
`salvage` returns a call twice if it appears twice, so your program has to remove repeats of calls that
it has billed. A repeat has the same number *and* version. Calls are the same *version* if both phone
numbers, the start time with its zone, and the duration read the same. Release causes, vendor fields
and forms of length don't count.

- **Don't go by the number alone.** Salvaging doesn't check numbers, so one flipped bit can give two real
  calls the same one, in a batch that shows no damage and whose trailer agrees. Reconciling does check
  them, even with one copy, and asks for both calls again.
- **Reconcile resends.** A damaged call that was billed has another number or version than its good
  resend, so removing repeats won't match the two.
- **Remember what you've billed.** Reconciling again with one more copy lists the earlier bills again,
  and may change or dispute them.

## Reconcile its copies from C
`reconcile` takes a batch's first and last sequence numbers, and any number of *copies*: the batch as it
came, and whole or partial resends.

```c
#include "salvager.h"

void bill(const salvager_Call *call);
void ask_again(int64_t first, int64_t last);

// Bills the batch once its trailer agrees, and until then asks for the calls in doubt. Returns
// whether it was billed. A first number that's negative or above the last is refused.
bool load_copies(int64_t first, int64_t last, salvager_BytesSlice copies) {
  salvager_ReconciliationOrRefusedRange result = salvager_reconcile(first, last, copies);
  if (result.kind == salvager_ReconciliationOrRefusedRange_failed) return false;

  bool agrees = result.ok.comparison.kind == salvager_Comparison_agrees;
  for (size_t i = 0; i < result.ok.outcomes.size; i++) {
    const salvager_Outcome *each = &result.ok.outcomes.data[i];
    if (each->kind == salvager_Outcome_billed && agrees) bill(&each->billed.call);
  }

  for (size_t i = 0; i < result.ok.requests.size; i++)
    ask_again(result.ok.requests.data[i].first, result.ok.requests.data[i].last);

  salvager_drop_Reconciliation(&result.ok);
  return agrees;
}
```
`outcomes` covers the range in rising order, with each bill, each disputed number and each whole run of
missing numbers. A bill has the call, its `copy_index`, which counts from 0, and the `start` and `end`
of its bytes. `reports` has each copy's report, and `fates.data[copy].data[piece]` is the fate of each
piece that's a call.

## The layout
A batch is in BER, a nested format of tags, lengths and values. It has a header, calls and a trailer, one
after another, with any runs of `00` or `FF` between them as padding. Fields come in the order shown. A
length may be short, long, or in a constructed element indefinite. examples/damaged.hex is a worked
example.

```text
E1 header
   80 switch id          integer
   81 batch number       integer
E2 call
   82 sequence number    integer
   A3 parties
      84 calling number  phone number
      85 called number   phone number
   A6 timing
      87 start time      time
      88 duration        duration
   89 release cause      integer from 1 to 127, optional
E3 trailer
   8A call count         integer
   8B total seconds      integer
```
Any of the three records may end with vendor fields, which are skipped. Their tags rise from `90` to
`9E`, and each holds up to 255 bytes.

| Value | Encoding | Example |
|-|-|-|
| integer | 1 to 8 bytes, not negative | `01 2C` is 300 |
| phone number | 1 to 20 digits, low half of each byte first. A is `*`, B is `#`, and F fills an odd last half | `10 F2` is 012 |
| time | Packed YYYYMMDDhhmmss in local time, ASCII `+` or `-`, and the zone's hhmm, up to 1400 | `20 27 01 06 09 30 15 2B 01 00` |
| duration | Packed 0hhmmss, and then the sign C | `00 10 20 3C` is 1:02:03 |

A record is *believable* if its lengths agree, its required fields all validate, and no other such
record begins inside it. In a call, only the bytes up to the end of its duration count for that. If
another record begins in its optional fields, the call's piece ends at its duration, and the bytes
from there to the next believable record are a damaged range. The call still has its release cause.

In C, a start time's `unix_seconds` never counts leap seconds, but `gmtime` takes them off in a zone
such as `TZ=right/UTC`. To print one, work out the date as the sample loader does.

## Where a batch ends
- A header never ends a batch. The first believable header before the batch's end is the batch's
  own, even if calls come before it. Each later one is a *stray*.
- A believable trailer ends the batch if both of its totals match the calls returned before it, or
  if the next believable record after it is a header, or if no believable record comes after it. Any
  other trailer is a stray.
- A stray isn't returned as a header or a trailer, and no totals are compared with it. It begins a
  damaged range, whose reason is "a stray header" or "a stray trailer". In C, those are
  `salvager_Problem_stray_header` and `salvager_Problem_stray_trailer`.
- After the trailer that ends the batch, and any padding, the rest of the input is one damaged range
  that "comes after the trailer". It can be passed in again as a batch of its own.

## The rules for reconciling
The range is refused exactly when its first number is negative or above its last. Each copy is salvaged
on its own, and its report is the one that `salvage` gives. Only the calls and the trailer that are
returned take part, so headers don't.

**Versions.** For each number in the range, the version that's in the most copies wins. A copy counts
once for each version in it. If versions tie for the most, the number is *disputed* and isn't billed,
whatever their causes. A number that no copy gives is *missing*.

**Release causes.** A bill is, in every value, one record of the winning version, and causes decide which.
- Only readable causes, 1 to 127, count. A copy counts once for each cause that it gives the number,
  even in an outvoted call.
- Of the causes that the winning version has, the one in the most copies is billed, or the lowest in a
  tie. One copy is enough. A cause that only outvoted calls have is never billed.
- The bill is the version's first appearance with that cause, by copy and then by byte. If the version
  has no readable cause, its first appearance is billed as it reads.

| A call's fate | When |
|-|-|
| billed | It's the record that is billed for its number |
| repeat | It's any other appearance of the winning version |
| outvoted | Another version won |
| disputed | Its number is disputed |
| out of range | Its number is outside the range |

**The trailer.** The billed calls' totals are compared with one trailer. Of those whose call count is the
range's size, it's the one in the most copies. If they tie, or there's none, there is no trailer. A
trailer never settles a dispute.

**Requests.** The numbers to ask for again come as rising runs, which never overlap or touch.
- If the trailer agrees, nothing is asked for.
- Otherwise each disputed or missing number is, and so is the number just before each missing run, if
  that's in the range.
- If the trailer doesn't agree and no number is disputed or missing, the whole range is asked for.

## Limits
The library knows what the bytes spell, and not what the switch meant.

**Damage can go unseen,** since the switch can't add a checksum.
- A damaged call that still validates is returned as it reads, even if its duration changed. About one in
  eight random one-byte faults in a call gives a wrong number or start time in this way.
- In one copy, only the totals can show such damage, and they check just the count and the seconds. The
  trailer can agree when a call has a wrong phone number, start time or release cause.
- Lost bytes can join two calls into one believable record. The first can then get the second's
  duration, or all of its fields. Unless the first is resent too, the second can be billed under both
  numbers, and the trailer may agree. That's why the number before a missing run is asked for.
- Damage can still go unseen in a call that isn't asked for. That includes a joined call, if the switch
  didn't write its calls in rising order.
- A record that's wholly wiped to `00` or `FF` reads as padding. The totals show that for a call, but not
  for a header.
- The switch never writes a record inside another, but one that's spelled there, as in a vendor field, is
  believed like any other. If it begins in a call's required fields, as a huge sequence number can make
  it do, the outer call is held up.

**The bytes can't always say where a batch ends.**
- An old trailer that meets the rule still ends the batch, and holds up the calls after it. One just
  before the batch's header does, and so does one before a header that damage spells.
- Calls of another batch can be returned and counted. That happens when they come before the header,
  when the trailer between two batches is lost, or when that trailer doesn't match and the second
  batch's header is lost.
- The header that's returned is just the first, so it may be an old one, or one that damage spells.

**Counting copies can't settle everything.**
- Damage that most copies share is believed. So is damage in the only copy that gives a number, and
  a stale call or a copy of another batch, if its numbers fall in the range.
- A file that's passed twice counts twice, so it can outvote a good copy.
- The lowest of causes that tie is only a guess.
- If resends never make the trailer agree, the requests never stop. Your program decides when to give up.

## Time and memory
Salvaging a million calls took 0.15 s on one core. Any batch takes at most **48 times the batch's size,
plus 8,192 bytes**, apart from its own bytes, so that's enough for the `limit` of a new heap. A report has
at most one piece for each 8 bytes, and 6 more, at 128 bytes each. Their list doubles as it grows, and
holds its old block while it moves. The heap keeps about 3 KB for itself. If memory runs out,
`salvager_salvage` aborts, while `salvager_try_salvage` returns a status, as the sample loader shows.

Reconciling takes more. Its time and memory follow the size of the copies, and never that of the range.
Three shuffled copies of a million calls with causes, 144 MB in all, took about 5 s to read and
reconcile. With its printing, the sample loader took about 10 s and 820 MB.

## What's proved
The compiler proves these for any input. Both jobs always finish, and can't crash unless memory runs
out. The only check at run time is that `salvager_describe` stops if C passes it a malformed problem.

In salvaging:
- Every byte is in exactly one piece, and the pieces are in order. Their number is within the bound
  that's given above.
- Each header, call and trailer that's returned is believable, and each of its values is what its own
  field spells. So a call's duration is read from its own timing group, and is never filled in.
- Every believable call before the trailer that ends the batch is returned, whatever strays lie
  around it. If no trailer ends the batch, every believable call is returned.
- The rules in "Where a batch ends" hold, and nothing else is called a stray. A report has at most one
  header and one trailer.
- A damaged range never begins with `00` or `FF`. Within the batch, it runs to the next believable
  record, or else to the end of the input.
- Padding holds only `00` and `FF`, and runs until they stop. If nothing else lies between two
  records that are returned, those bytes are one padding run.
- The totals found are those of the calls returned. The report's trailer is said to agree exactly when
  both of its totals match, and otherwise the difference is exact. It can agree in a batch with damage.
- A phone number's digits are followed by a zero byte, so C can use them as a string.

In reconciling:
- All of "The rules for reconciling" hold, with versions as "Don't bill a call twice" defines them. The
  billed totals are those of the bills.
- Every number in the range is exactly one of billed, disputed or missing. None is billed twice in one
  result, and none outside the range is listed or asked for. The outcomes rise, and no missing run is
  cut in two.
- The trailer never agrees while a number is disputed or missing, and something is asked for whenever
  it doesn't agree.
- The order of the copies never changes which versions are billed, a bill's readable cause, which
  numbers are disputed or missing, the comparison with the trailer, or what's asked for. It can change
  which appearance is billed, and so whether a bill with no readable cause shows it as absent or as
  unreadable.

The proofs take the layout and "believable" from layout.stet, and the rules for reconciling from
reconciling_rules.stet. Neither file uses the code that it checks. They rely on the calendar in Stet's
standard library, and end at what `salvage` and `reconcile` return. So they don't cover the C around
those, or their time and memory, and they lift none of the limits above.

## What's only tested
- layout.stet and reconciling_rules.stet say what this page does. The library is compared with examples
  that were worked by hand, and with two plain models, on damaged batches and on drawn copies.
- An undamaged batch gives back just what was written. The tests draw every value and every length's
  form from all that the layout allows. Plain tests show the exception, which is a record that spells
  another.
- An intact call is still believable when the call beside it is damaged.
- Damage inside a batch, other than a stray, is given the right reason, and every reason has the right
  wording.
- Answering the requests gets a batch billed. In batches of three calls, any one span of lost bytes ends
  with each call billed as it was written, unless it's inside one call that still validates. Any one
  flipped bit ends with each number billed for its own duration.
- The sample loader and the C examples above work as shown, and dropping a report, a reconciliation or a
  text frees it.
- The sample loader prints each start time as its record has it, whatever the machine's zone.
- Salvaging stays within the memory given above, on batches with the most pieces for their size.
- Salvaging stays quick on 16 MB of near misses, and on 8 MB of strays. Reconciling stays quick on three
  copies of a million calls with causes, on 300,000 versions of one number, on 5,000 copies and on the
  widest range.

`stet prove --thorough` checks the proofs, and `stet test --thorough --scripts` runs all the tests.
NOTES.md has the finer rules, and AGENTS.md says what's in each file.
