# Damaged Call Record Salvager
A library for a C loader. It decodes a phone switch's batch of BER call records, searches past damage
for the next believable record, and accounts for every byte. It returns the calls, the damaged ranges
and a comparison with the trailer's totals. It also reconciles a batch with its resends, to say which
calls to bill and which to ask for again. Files and pricing stay with the loader.

## Try it
Build the library and the small loader in hosts/c, and give it a batch that has one bad length.

```sh
stet release --lib c salvager.stet -o dist/c
cc -O2 -iquote dist/c hosts/c/loader.c dist/c/*.c dist/c/libsalvager.a -pthread -o dist/loader
sed 's/#.*//' examples/damaged.hex | xxd -r -p > dist/damaged.ber
dist/loader dist/damaged.ber
```
```text
0..9 header: switch 7, batch 300
9..49 call 1: 5550100 to 1234 at 2027-01-06T09:30:15+01:00 for 125 s, cause 16
49..86 damaged: the call record has a bad length or is cut short
86..130 call 3: 5550102 to *100# at 2027-01-06T03:32:00-05:00 for 3600 s
130..134 padding
134..143 trailer: 3 calls, 3765 s
found 2 calls, 3725 s: the trailer differs by +1 calls, +40 s
```
The loader exits with 0 if there's no damage and the trailer agrees, with 1 otherwise, and with 2 if
it can't do its job, as when the file can't be read.

## Call it from C
`salvage` accepts any bytes, keeps no state, and splits the batch into *pieces*, in order. Each is a
header, a call, a trailer, a padding run or a damaged range. dist/c/salvager.h describes the types.

```c
#include "salvager.h"

void bill(const salvager_Call *call);
void hold(const uint8_t *bytes, size_t size, const salvager_Problem *why);

// Returns whether the calls that were billed add up to the trailer's totals.
bool load(const uint8_t *bytes, size_t size) {
  salvager_Report report = salvager_salvage((salvager_Bytes){bytes, size});
  for (size_t i = 0; i < report.pieces.size; i++) {
    const salvager_Piece *piece = &report.pieces.data[i];
    if (piece->content.kind == salvager_Content_call) bill(&piece->content.call);
    if (piece->content.kind == salvager_Content_damaged)
      hold(bytes + piece->start, piece->end - piece->start, &piece->content.damaged);
  }

  bool agrees = report.comparison.kind == salvager_Comparison_agrees;
  salvager_drop_Report(&report);
  return agrees;
}
```
`salvager_describe` words a problem for a log. If memory runs out, `salvager_salvage` aborts, while
`salvager_try_salvage` returns a status, as hosts/c/loader.c shows. A million calls took 0.15 s on one
core.

Salvaging any batch takes at most **48 times the batch's size, plus 8,192 bytes**, so that's enough for
the `limit` of a new heap. A piece takes 128 bytes, and there can be one for each 8 bytes of the batch,
and 6 more. Their list doubles as it grows, and holds its old block while it moves. The heap keeps about
3 KB for itself. This leaves out the batch's own bytes, and reconciling takes more.

A start time's `unix_seconds` never counts leap seconds. C's `gmtime` takes them off where the machine's
zone does, as with `TZ=right/UTC`, so hosts/c/loader.c works out the date itself.

## The layout
A batch is a header, calls and a trailer, one after another, with any runs of `00` or `FF` between
them. Fields come in the order shown. A length may be short, long, or in a constructed element
indefinite. examples/damaged.hex is a worked example.

```text
E1 header
   80 switch id          integer
   81 batch number       integer
E2 call
   82 sequence number    integer
   A3 parties
      84 calling number  phone number
      85 called number   phone number
   A6 timing
      87 start time      time
      88 duration        duration
   89 release cause      integer from 1 to 127, optional
E3 trailer
   8A call count         integer
   8B total seconds      integer
```
Any of the three records may end with vendor fields, which are skipped. Their tags rise from `90` to
`9E`, and each holds up to 255 bytes.

| Value | Encoding | Example |
|-|-|-|
| integer | 1 to 8 bytes, not negative | `01 2C` is 300 |
| phone number | 1 to 20 digits, low half of each byte first. A is `*`, B is `#`, and F fills an odd last half | `10 F2` is 012 |
| time | Packed YYYYMMDDhhmmss in local time, ASCII `+` or `-`, and the zone's hhmm, up to 1400 | `20 27 01 06 09 30 15 2B 01 00` |
| duration | Packed 0hhmmss, and then the sign C | `00 10 20 3C` is 1:02:03 |

A record is *believable* if its lengths agree, its required fields all validate, and no other such
record begins inside it. In a call, only the bytes up to the end of its duration count for that. If
another record begins in its optional fields, the call's piece ends at its duration, and the bytes
from there to the next believable record are a damaged range. The call still has its release cause.

The switch can't add a checksum, so a damaged call that still validates is returned as it reads, and
the damage goes unseen unless it changes the totals. About one in eight random one-byte faults in a
call gives a wrong number or start time in this way. Bytes lost across two calls can join the start
of one to the end of the other. A record that's wholly wiped to `00` or `FF` reads as padding. The
totals show that for a call, but not for a header.

The switch never writes a record inside another. One that's spelled there, as in a vendor field, is
still believable: a call is returned, and a header or a trailer follows the rule below. If it begins
in a call's required fields, as a huge sequence number can make it do, the outer call is held up.

`salvage` returns a call twice if it appears twice, so the loader removes repeats of calls that it has
billed. A repeat has the same number *and* version, which means the same phone numbers, start time with
its zone, and duration. Don't go by the number alone. Salvaging doesn't check numbers, so one flipped
bit can give two real calls the same one, while the trailer agrees and the loader exits with 0.
Reconciling does check them, even with one copy, and asks for both calls again. Use it for resends too,
since a damaged call that was billed has another number or version than its good resend.

## Where a batch ends
- A header never ends a batch. The first believable header before the batch's end is the batch's
  own, even if calls come before it. Each later one is a *stray*.
- A believable trailer ends the batch if both of its totals match the calls returned before it, or
  if the next believable record after it is a header, or if no believable record comes after it. Any
  other trailer is a stray.
- A stray isn't returned as a header or a trailer, and no totals are compared with it. It begins a
  damaged range, which runs to the next believable record or the end of the input. Its reason is "a
  stray header" or "a stray trailer", which in C are `salvager_Problem_stray_header` and
  `salvager_Problem_stray_trailer`.
- After the trailer that ends the batch, and any padding, the rest of the input is one damaged range
  that "comes after the trailer". It can be passed in again as a batch of its own.

The bytes can't always say where a batch ends, so this rule has limits:
- An old trailer that meets the rule still ends the batch, and holds up the calls after it. One just
  before the batch's header does, and so does one before a header that damage spells.
- Calls of another batch can be returned and counted. That happens when they come before the header,
  when the trailer between two batches is lost, or when that trailer doesn't match and the second
  batch's header is lost.
- The header that's returned is just the first, so it may be an old one, or one that damage spells.

## Reconcile the copies of a batch
Reconciling takes a batch's first and last sequence numbers, and any number of *copies*: the batch as
it came, and whole or partial resends. This goes on from "Try it".

```sh
sed 's/#.*//' examples/resend.hex | xxd -r -p > dist/resend.ber
dist/loader --reconcile 1 3 dist/damaged.ber dist/resend.ber
```
```text
copy 1
0..9 header: switch 7, batch 300
9..49 call 1: 5550100 to 1234 at 2027-01-06T09:30:15+01:00 for 125 s, cause 16 [billed]
49..86 damaged: the call record has a bad length or is cut short
86..130 call 3: 5550102 to *100# at 2027-01-06T03:32:00-05:00 for 3600 s [billed]
130..134 padding
134..143 trailer: 3 calls, 3765 s
copy 2
0..9 header: switch 7, batch 300
9..46 call 1: 5550100 to 1234 at 2027-01-06T09:30:15+01:00 for 125 s [repeat]
46..83 call 2: 5550101 to 1234 at 2027-01-06T09:31:00+01:00 for 40 s [billed]
83..92 trailer: 2 calls, 165 s
bill 1 from copy 1 at 9
bill 2 from copy 2 at 46
bill 3 from copy 1 at 86
billed 3 calls, 3765 s: the trailer agrees
```
Numbers that aren't billed are listed among the others, as in `missing 2 to 2` or `disputed 2`. What to
ask for again comes just before the last line, as in `ask for 1 to 2`.

The loader exits with 0 if the trailer agrees, even where copies were damaged, and otherwise with 1.
With no copy, an unreadable one, a refused range, or a number that isn't plain digits up to
9223372036854775807, it prints only an error and exits with 2.

Each copy is salvaged on its own, and only the calls that are returned take part. Headers play no part.
- Calls with the same number are the same *version* if both phone numbers, the start time with its
  zone, and the duration read the same. Release causes, vendor fields and forms of length don't count.
- For each number in the range, the version that's in the most copies wins. A copy counts once for
  each version in it. If versions tie for the most, the number is *disputed* and isn't billed. A
  number that no copy gives is *missing*.
- The copies also settle each bill's release cause. Every call with its number takes part, even an
  outvoted one, but only readable causes, 1 to 127, count. A copy counts once for each cause that it
  gives the number. The cause in the most copies is billed, and one copy is enough. If causes tie for
  the most, the lowest is billed, which is only a guess. Causes never make a number disputed.
- A bill is always one record of the winning version, so a cause that only outvoted calls have is
  passed over for the next best. If the winning version has no readable cause, its first appearance
  is billed as it reads. Each copy's report shows the causes as that copy has them.
- The billed calls' totals are compared with one trailer. Of the returned trailers whose call count is
  the range's size, it's the one in the most copies. If they tie, or there's none, there is no
  trailer. A trailer never settles a dispute.

| A call's fate | When |
|-|-|
| billed | It's the winning version's first appearance, by copy and then by byte, with the settled cause if there is one |
| repeat | It's any other appearance of the winning version |
| outvoted | Another version won |
| disputed | Its number is disputed |
| out of range | Its number is outside the range |

The result also says what to ask the switch for again. These *requests* are rising runs of numbers, and
runs that touch are joined.
- If the trailer agrees, nothing is asked for.
- Otherwise each disputed or missing number is, and so is the number just before each missing run, if
  that's in the range. Lost bytes may have joined that call's number to a missing call's fields.
- If the trailer doesn't agree and no number is disputed or missing, the whole range is asked for.

In C, the result has each copy's report in `reports`, and `fates.data[copy].data[piece]` is the fate of
each piece that's a call. `outcomes` covers the range in rising order. A bill has the call, its
`copy_index`, which counts from 0, and the `start` and `end` of its bytes. `requests` has the runs to
ask for.

```c
#include "salvager.h"

void bill(const salvager_Call *call);
void ask_again(int64_t first, int64_t last);

// Bills the batch once its trailer agrees, and until then asks for the calls in doubt. Returns
// whether it was billed. A first number that's negative or above the last is refused.
bool merge(int64_t first, int64_t last, salvager_BytesSlice copies) {
  salvager_ReconciliationOrRefusedRange result = salvager_reconcile(first, last, copies);
  if (result.kind == salvager_ReconciliationOrRefusedRange_failed) return false;

  bool agrees = result.ok.comparison.kind == salvager_Comparison_agrees;
  for (size_t i = 0; i < result.ok.outcomes.size; i++) {
    const salvager_Outcome *each = &result.ok.outcomes.data[i];
    if (each->kind == salvager_Outcome_billed && agrees) bill(&each->billed.call);
  }

  for (size_t i = 0; i < result.ok.requests.size; i++)
    ask_again(result.ok.requests.data[i].first, result.ok.requests.data[i].last);

  salvager_drop_Reconciliation(&result.ok);
  return agrees;
}
```
Time and memory follow the size of the copies, and never that of the range. Three shuffled copies of a
million calls with causes, 144 MB in all, took about 5 s to read and reconcile. With its printing, the
loader took about 10 s and 820 MB.

Counting copies has limits:
- Damage that most copies share is believed. So is damage in the only copy that gives a number, and
  a stale call or a copy of another batch, if its numbers fall in the range.
- A file that's passed twice counts twice, so it can outvote a good copy.
- The trailer only checks the count and the seconds. It can agree when a billed call has a wrong
  phone number, start time or release cause.
- Damage can still go unseen in a call that isn't asked for. That includes a joined call, if the switch
  didn't write its calls in rising order.
- If resends never make the trailer agree, the requests never stop. The loader decides when to give up.
- The library keeps no state. Reconciling again with one more copy lists the earlier bills again, and
  may change or dispute them, so the loader has to know what it has billed before.

## What's proved
The compiler proves these rules. It takes the layout and "believable" from layout.stet, and the rules
for reconciling from reconciling_rules.stet. Neither file uses the code that it checks.

When salvaging any input:
- Every byte is in exactly one piece, and the pieces are in order.
- Each header, call and trailer that's returned is believable, and each of its values is what its own
  field spells. That covers integers, phone numbers, times, durations and release causes.
- A call's duration is read from the duration field in its own timing group, so none is filled in.
- Every believable call before the trailer that ends the batch is returned, whatever strays lie
  around it, and no record after that trailer is. If no trailer ends the batch, every believable
  call is returned.
- Up to the batch's end, each believable header or trailer is returned, or else begins a range with
  its kind of stray as the reason, as "Where a batch ends" says. Nothing else is called a stray.
- A report has at most one header and one trailer, and its totals are compared only with that trailer.
- A damaged range never begins with `00` or `FF`. It ends only at a believable record, or at the end
  of the input.
- Padding holds only `00` and `FF`, and runs until they stop. If nothing else lies between two
  records that are returned, those bytes are one padding run.
- The totals found are those of the calls returned. The trailer is said to agree exactly when both
  of its totals match, and otherwise the difference is exact. It can agree in a batch with damage.
- A report has at most one piece for each 8 bytes of the batch, and 6 more.
- A phone number's digits are followed by a zero byte, so C can use them as a string.
- It always finishes, and can't crash unless memory runs out.

When reconciling any range and copies:
- The range is refused exactly when its first number is negative or above its last.
- Each copy's report is the one that `salvage` gives for it.
- Every number in the range is exactly one of billed, disputed or missing. No number is billed twice
  in one result, and none outside the range is listed.
- The numbers come in rising order, and missing numbers that follow one another are listed as one run.
- A billed call is, in every value, one record of one copy. No other version of it is in as many
  copies.
- A bill's cause is picked from the readable ones that the winning version has. It's the one that the
  most copies give that number, in any version, or the lowest in a tie.
- The record that's billed is the winning version's first with that cause. If the version has no
  readable cause, its first record is billed, even if an outvoted call has one.
- A number is missing exactly when no copy gives it, and disputed exactly when its versions tie for
  the most copies, whatever their causes. Each call has the fate that the table of fates gives it.
- The billed totals are those of the billed calls. They're compared with the trailer that's in the most
  copies, of those that count the whole range. If those tie, there is no trailer. It never agrees while
  a number is disputed or missing.
- Something is asked for exactly when the trailer doesn't agree. It's just the numbers that the rule for
  requests gives, so every disputed or missing one, and none outside the range. The runs rise, and never
  overlap or touch.
- The order of the copies never changes which versions are billed, which numbers are disputed or
  missing, the comparison with the trailer, or what's asked for. A call that's billed with a readable
  cause has that cause in every order. The order can change which appearance is billed, and so whether
  a bill with no readable cause shows it as absent or as unreadable.
- It always finishes, and can't crash unless memory runs out.

The proofs stop here:
- They say what the bytes spell, and not what the switch meant. Damage that leaves a believable
  record is believed, even if it changed the duration, and so is a record that's inside another.
- Lost bytes can join two calls into one believable record. The first can then get the second's
  duration, or all of its fields. If the first isn't resent too, the second can be billed under both
  numbers, and the trailer may agree.
- They rely on the calendar in Stet's standard library.
- They end at what `salvage` and `reconcile` return. They don't cover the C around them, or the time and
  memory that they take.

## What's only tested
- That layout.stet says what this page does. The library is compared with examples that were worked
  by hand, and with a plain model on damaged batches.
- That an undamaged batch gives back just what was written. The tests draw every value and every
  length's form from all that the layout allows. Plain tests show the exception, which is a record
  that spells another.
- That an intact call is still believable when the call beside it is damaged.
- The reason that's given for damage inside a batch, other than a stray, and every reason's wording.
- That reconciling_rules.stet says what this page does. The library is compared with examples that
  were worked by hand, and with a plain model on drawn copies.
- That answering the requests gets a batch billed. In batches of three calls, any one span of lost
  bytes ends with each call billed as it was written, unless it's inside one call that still validates.
  Any one flipped bit ends with each number billed for its own duration.
- The C loader, the C examples above, and that dropping a report, a reconciliation or a text frees it.
- That the loader prints each start time as its record has it, whatever the machine's zone.
- That salvaging stays within the memory given above, on batches with the most pieces for their size.
- That the search stays quick on 16 MB of near misses, and on 8 MB of strays.
- That reconciling stays quick on three copies of a million calls with causes, on 300,000 versions of
  one number, on 5,000 copies and on the widest range.

The only check at run time is that `salvager_describe` stops if C passes it a malformed problem.
