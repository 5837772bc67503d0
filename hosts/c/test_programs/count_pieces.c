// Salvages standard input in a heap of LIMIT(size) bytes, and counts the pieces.
#include "input.h"

int main(void) {
  salvager_Bytes batch = read_input();
  salvager_Heap heap = {.limit = LIMIT(batch.size)};
  salvager_Report report;
  if (salvager_try_salvage(&heap, batch, &report) != salvager_RETURNED) {
    puts("stopped");
    return 0;
  }

  size_t strays = 0;
  for (size_t i = 0; i < report.pieces.size; i++) {
    const salvager_Content *content = &report.pieces.data[i].content;
    strays += content->kind == salvager_Content_damaged &&
              content->damaged.kind == salvager_Problem_stray_trailer;
  }

  const salvager_Piece *last = &report.pieces.data[report.pieces.size - 1];
  printf("%zu pieces, %zu stray trailers, %s\n", report.pieces.size, strays,
         last->content.kind == salvager_Content_trailer ? "closed" : "open");
  salvager_free_heap(&heap);
}
