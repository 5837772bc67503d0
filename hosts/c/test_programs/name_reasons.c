// Salvages standard input, and prints which kind of stray each damaged range is, if it's one.
#include "input.h"

int main(void) {
  salvager_Report report = salvager_salvage(read_input());
  for (size_t i = 0; i < report.pieces.size; i++) {
    const salvager_Content *content = &report.pieces.data[i].content;
    if (content->kind != salvager_Content_damaged) continue;
    switch (content->damaged.kind) {
    case salvager_Problem_stray_header: puts("header"); break;
    case salvager_Problem_stray_trailer: puts("trailer"); break;
    default: puts("other");
    }
  }

  salvager_drop_Report(&report);
}
