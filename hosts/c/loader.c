// A small loader, which prints what the library finds in a batch file. A real one would price the
// calls. It exits with 0 for a clean batch, 1 for one that needs attention, and 2 if it can't tell.
#include "salvager.h"

#include <inttypes.h>
#include <stdio.h>
#include <stdlib.h>
#include <time.h>

enum { exit_clean, exit_needs_attention, exit_trouble };

// Returns the file's bytes, which the caller frees, or NULL with errno set.
static uint8_t *read_all(FILE *file, size_t *size) {
  uint8_t *bytes = NULL;
  *size = 0;
  for (size_t capacity = 1 << 16;; capacity *= 2) {
    uint8_t *larger = realloc(bytes, capacity);
    if (!larger) break;
    bytes = larger;
    *size += fread(bytes + *size, 1, capacity - *size, file);
    if (ferror(file)) break;
    if (*size < capacity) return bytes;
  }

  free(bytes);
  return NULL;
}

static void print_time(salvager_LocalTime time) {
  time_t on_the_clock = time.unix_seconds + 60 * time.utc_offset_minutes;
  const struct tm *t = gmtime(&on_the_clock);
  int offset = abs((int)time.utc_offset_minutes);
  printf("%04d-%02d-%02dT%02d:%02d:%02d%c%02d:%02d", t->tm_year + 1900, t->tm_mon + 1, t->tm_mday,
         t->tm_hour, t->tm_min, t->tm_sec, time.utc_offset_minutes < 0 ? '-' : '+', offset / 60,
         offset % 60);
}

static void print_call(const salvager_Call *call) {
  printf("call %" PRId64 ": %s to %s at ", call->sequence, (const char *)call->calling.digits.data,
         (const char *)call->called.digits.data);
  print_time(call->start_time);
  printf(" for %" PRId64 " s", call->seconds);

  salvager_ReleaseCause cause = call->release_cause;
  if (cause.kind == salvager_ReleaseCause_code) printf(", cause %d", cause.code);
  if (cause.kind == salvager_ReleaseCause_unreadable) printf(", cause unreadable");
}

static void print_damage(const salvager_Problem *problem) {
  salvager_Text text = salvager_describe(problem);
  printf("damaged: %.*s", (int)text.size, text.data);
  salvager_drop_Text(&text);
}

static void print_piece(const salvager_Piece *piece) {
  const salvager_Content *content = &piece->content;
  printf("%" PRId64 "..%" PRId64 " ", piece->start, piece->end);
  switch (content->kind) {
  case salvager_Content_header:
    printf("header: switch %" PRId64 ", batch %" PRId64, content->header.switch_id,
           content->header.batch_number);
    break;
  case salvager_Content_call:
    print_call(&content->call);
    break;
  case salvager_Content_trailer:
    printf("trailer: %" PRId64 " calls, %" PRId64 " s", content->trailer.calls,
           content->trailer.seconds);
    break;
  case salvager_Content_padding:
    printf("padding");
    break;
  case salvager_Content_damaged:
    print_damage(&content->damaged);
    break;
  }

  putchar('\n');
}

static void print_totals(const salvager_Report *report) {
  printf("found %" PRId64 " calls, %" PRId64 " s: ", report->found.calls, report->found.seconds);
  switch (report->comparison.kind) {
  case salvager_Comparison_no_trailer:
    puts("there is no trailer");
    break;
  case salvager_Comparison_agrees:
    puts("the trailer agrees");
    break;
  case salvager_Comparison_differs:
    printf("the trailer differs by %+" PRId64 " calls, %+" PRId64 " s\n",
           report->comparison.differs.calls, report->comparison.differs.seconds);
    break;
  }
}

// Returns whether the batch is clean: it has no damage, and its trailer agrees.
static bool print_report(const salvager_Report *report) {
  bool is_clean = report->comparison.kind == salvager_Comparison_agrees;
  for (size_t i = 0; i < report->pieces.size; i++) {
    print_piece(&report->pieces.data[i]);
    if (report->pieces.data[i].content.kind == salvager_Content_damaged) is_clean = false;
  }

  print_totals(report);
  return is_clean;
}

int main(int argc, char **argv) {
  if (argc != 2) {
    fputs("usage: loader BATCH\n", stderr);
    return exit_trouble;
  }

  size_t size;
  FILE *file = fopen(argv[1], "rb");
  uint8_t *batch = file ? read_all(file, &size) : NULL;
  if (!batch) perror(argv[1]);
  if (file) fclose(file);
  if (!batch) return exit_trouble;

  // Unlike salvager_salvage, this form doesn't abort the process if memory runs out.
  salvager_Heap heap = {0};
  salvager_Report report;
  salvager_TryStatus status = salvager_try_salvage(&heap, (salvager_Bytes){batch, size}, &report);
  free(batch);
  if (status != salvager_RETURNED) {
    fprintf(stderr, "%s: %s\n", argv[1], salvager_stopped());
    return exit_trouble;
  }

  bool is_clean = print_report(&report);
  salvager_free_heap(&heap);
  if (fflush(stdout) != 0 || ferror(stdout)) {
    perror("standard output");
    return exit_trouble;
  }

  return is_clean ? exit_clean : exit_needs_attention;
}
