// The sample loader, which prints what the library finds in a batch file, or in several copies of
// one. A real one would price the calls. It exits with 0 for a clean batch, 1 for one that needs
// attention, and 2 if it can't tell.
#include "salvager.h"

#include <errno.h>
#include <inttypes.h>
#include <stdio.h>
#include <stdlib.h>
#include <string.h>

enum { exit_clean, exit_needs_attention, exit_trouble };

// Returns the file's bytes, which the caller frees, or NULL with errno set.
static uint8_t *read_all(FILE *file, size_t *size) {
  uint8_t *bytes = NULL;
  *size = 0;
  for (size_t capacity = 1 << 16;; capacity *= 2) {
    uint8_t *larger = realloc(bytes, capacity);
    if (!larger) break;
    bytes = larger;
    *size += fread(bytes + *size, 1, capacity - *size, file);
    if (ferror(file)) break;
    if (*size == capacity) continue;

    // Many small copies may be held at once, so none keeps its spare room.
    uint8_t *trimmed = realloc(bytes, *size + 1);
    return trimmed ? trimmed : bytes;
  }

  free(bytes);
  return NULL;
}

// Returns the file's bytes, which the caller frees, or else prints why not and returns NULL.
static uint8_t *read_file(const char *path, size_t *size) {
  FILE *file = fopen(path, "rb");
  uint8_t *bytes = file ? read_all(file, size) : NULL;
  if (!bytes) perror(path);
  if (file) fclose(file);
  return bytes;
}

// Counts the days from the start of the year 0000, which is a leap year, to the start of this one.
static int days_before(int year) {
  return 365 * year + (year + 3) / 4 - (year + 99) / 100 + (year + 399) / 400;
}

// This does without gmtime, which takes off leap seconds if the machine's zone counts them.
static void print_time(salvager_LocalTime time) {
  const int64_t day_seconds = 24 * 3600;
  int64_t since_year_zero =
      days_before(1970) * day_seconds + time.unix_seconds + 60 * time.utc_offset_minutes;
  int days = since_year_zero / day_seconds, seconds = since_year_zero % day_seconds;

  int year = days / 366;
  while (days_before(year + 1) <= days) year++;
  days -= days_before(year);

  bool is_leap = days_before(year + 1) - days_before(year) == 366;
  const int month_days[] = {31, 28 + is_leap, 31, 30, 31, 30, 31, 31, 30, 31, 30, 31};
  int month = 0;
  while (days >= month_days[month]) days -= month_days[month++];

  int offset = abs((int)time.utc_offset_minutes);
  printf("%04d-%02d-%02dT%02d:%02d:%02d%c%02d:%02d", year, month + 1, days + 1, seconds / 3600,
         seconds / 60 % 60, seconds % 60, time.utc_offset_minutes < 0 ? '-' : '+', offset / 60,
         offset % 60);
}

static void print_call(const salvager_Call *call) {
  printf("call %" PRId64 ": %s to %s at ", call->sequence, (const char *)call->calling.digits.data,
         (const char *)call->called.digits.data);
  print_time(call->start_time);
  printf(" for %" PRId64 " s", call->seconds);

  salvager_ReleaseCause cause = call->release_cause;
  if (cause.kind == salvager_ReleaseCause_code) printf(", cause %d", cause.code);
  if (cause.kind == salvager_ReleaseCause_unreadable) printf(", cause unreadable");
}

static void print_damage(const salvager_Problem *problem) {
  salvager_Text text = salvager_describe(problem);
  printf("damaged: %.*s", (int)text.size, text.data);
  salvager_drop_Text(&text);
}

static void print_piece(const salvager_Piece *piece) {
  const salvager_Content *content = &piece->content;
  printf("%" PRId64 "..%" PRId64 " ", piece->start, piece->end);
  switch (content->kind) {
  case salvager_Content_header:
    printf("header: switch %" PRId64 ", batch %" PRId64, content->header.switch_id,
           content->header.batch_number);
    break;
  case salvager_Content_call:
    print_call(&content->call);
    break;
  case salvager_Content_trailer:
    printf("trailer: %" PRId64 " calls, %" PRId64 " s", content->trailer.calls,
           content->trailer.seconds);
    break;
  case salvager_Content_padding:
    printf("padding");
    break;
  case salvager_Content_damaged:
    print_damage(&content->damaged);
    break;
  }
}

static void print_totals(const char *verb, salvager_Totals totals, salvager_Comparison comparison) {
  printf("%s %" PRId64 " calls, %" PRId64 " s: ", verb, totals.calls, totals.seconds);
  switch (comparison.kind) {
  case salvager_Comparison_no_trailer:
    puts("there is no trailer");
    break;
  case salvager_Comparison_agrees:
    puts("the trailer agrees");
    break;
  case salvager_Comparison_differs:
    printf("the trailer differs by %+" PRId64 " calls, %+" PRId64 " s\n",
           comparison.differs.calls, comparison.differs.seconds);
    break;
  }
}

// Returns whether the batch is clean: it has no damage, and its trailer agrees.
static bool print_report(const salvager_Report *report) {
  bool is_clean = report->comparison.kind == salvager_Comparison_agrees;
  for (size_t i = 0; i < report->pieces.size; i++) {
    print_piece(&report->pieces.data[i]);
    putchar('\n');
    if (report->pieces.data[i].content.kind == salvager_Content_damaged) is_clean = false;
  }

  print_totals("found", report->found, report->comparison);
  return is_clean;
}

static int salvage_file(const char *path) {
  size_t size;
  uint8_t *batch = read_file(path, &size);
  if (!batch) return exit_trouble;

  // Unlike salvager_salvage, this form doesn't abort the process if memory runs out.
  salvager_Heap heap = {0};
  salvager_Report report;
  salvager_TryStatus status = salvager_try_salvage(&heap, (salvager_Bytes){batch, size}, &report);
  free(batch);
  if (status != salvager_RETURNED) {
    fprintf(stderr, "%s: %s\n", path, salvager_stopped());
    return exit_trouble;
  }

  bool is_clean = print_report(&report);
  salvager_free_heap(&heap);
  return is_clean ? exit_clean : exit_needs_attention;
}

static const char *const fate_names[] = {
    [salvager_Fate_billed] = "billed",
    [salvager_Fate_repeat] = "repeat",
    [salvager_Fate_outvoted] = "outvoted",
    [salvager_Fate_disputed] = "disputed",
    [salvager_Fate_out_of_range] = "out of range",
};

static void print_outcome(const salvager_Outcome *outcome) {
  switch (outcome->kind) {
  case salvager_Outcome_billed:
    printf("bill %" PRId64 " from copy %" PRId64 " at %" PRId64 "\n", outcome->billed.call.sequence,
           outcome->billed.copy_index + 1, outcome->billed.start);
    break;
  case salvager_Outcome_disputed:
    printf("disputed %" PRId64 "\n", outcome->disputed);
    break;
  case salvager_Outcome_missing:
    printf("missing %" PRId64 " to %" PRId64 "\n", outcome->missing.first, outcome->missing.last);
    break;
  }
}

static void print_reconciliation(const salvager_Reconciliation *result) {
  for (size_t copy = 0; copy < result->reports.size; copy++) {
    printf("copy %zu\n", copy + 1);
    const salvager_PieceList *pieces = &result->reports.data[copy].pieces;
    for (size_t i = 0; i < pieces->size; i++) {
      salvager_FateOrNone fate = result->fates.data[copy].data[i];
      print_piece(&pieces->data[i]);
      if (fate.is_some) printf(" [%s]", fate_names[fate.value]);
      putchar('\n');
    }
  }

  for (size_t i = 0; i < result->outcomes.size; i++) print_outcome(&result->outcomes.data[i]);
  for (size_t i = 0; i < result->requests.size; i++) {
    salvager_Run run = result->requests.data[i];
    printf("ask for %" PRId64 " to %" PRId64 "\n", run.first, run.last);
  }

  print_totals("billed", result->billed, result->comparison);
}

static int reconcile_copies(int64_t first, int64_t last, salvager_BytesSlice copies) {
  salvager_Heap heap = {0};
  salvager_ReconciliationOrRefusedRange result;
  if (salvager_try_reconcile(&heap, first, last, copies, &result) != salvager_RETURNED) {
    fprintf(stderr, "%s\n", salvager_stopped());
    return exit_trouble;
  }

  int code = exit_trouble;
  if (result.kind == salvager_ReconciliationOrRefusedRange_ok) {
    print_reconciliation(&result.ok);
    bool agrees = result.ok.comparison.kind == salvager_Comparison_agrees;
    code = agrees ? exit_clean : exit_needs_attention;
  } else {
    fprintf(stderr, "%" PRId64 " to %" PRId64 ": not a range of sequence numbers\n", first, last);
  }

  salvager_free_heap(&heap);
  return code;
}

// Reads plain digits, or else prints why not and returns false. strtoll alone would accept a sign
// or a leading space.
static bool read_number(const char *text, int64_t *number) {
  errno = 0;
  *number = strtoll(text, NULL, 10);
  if (*text && !text[strspn(text, "0123456789")] && errno == 0) return true;

  fprintf(stderr, "%s: not plain digits up to %" PRId64 "\n", text, INT64_MAX);
  return false;
}

static int reconcile_files(const char *from, const char *to, char **paths, size_t count) {
  int64_t first, last;
  if (!read_number(from, &first) || !read_number(to, &last)) return exit_trouble;

  salvager_Bytes *copies = calloc(count, sizeof *copies);
  if (!copies) {
    perror("loader");
    return exit_trouble;
  }

  size_t loaded = 0;
  for (; loaded < count; loaded++) {
    copies[loaded].data = read_file(paths[loaded], &copies[loaded].size);
    if (!copies[loaded].data) break;
  }

  int code = exit_trouble;
  if (loaded == count) code = reconcile_copies(first, last, (salvager_BytesSlice){copies, count});
  for (size_t i = 0; i < loaded; i++) free((void *)copies[i].data);
  free(copies);
  return code;
}

int main(int argc, char **argv) {
  bool is_reconciling = argc > 1 && strcmp(argv[1], "--reconcile") == 0;
  if (is_reconciling ? argc < 5 : argc != 2) {
    fputs("usage: loader BATCH\n       loader --reconcile FIRST LAST COPY...\n", stderr);
    return exit_trouble;
  }

  int code = is_reconciling ? reconcile_files(argv[2], argv[3], argv + 4, argc - 4)
                            : salvage_file(argv[1]);
  if (fflush(stdout) != 0 || ferror(stdout)) {
    perror("standard output");
    return exit_trouble;
  }

  return code;
}
