// Connects old_module.stet to the old module, which knows nothing of Stet.
// files: legacy
// cc: -Ilegacy legacy/seating.c
#include <stdlib.h>
#include "seating.h"
#include "stet.h"

static IntListOrNone old_module_table_sizes(int64_t players) {
  struct skat_tables tables;
  if (!skat_set_tables(players, &tables)) return (IntListOrNone){.is_some = false};

  IntList sizes = {0};
  for (size_t table = 0; table < skat_table_count(tables); table++) {
    stet_push(&sizes, skat_table_size(tables, table));
  }
  return (IntListOrNone){.is_some = true, .value = sizes};
}

static IntList old_module_best_shuffle(IntList players, U32Slice meetings, int64_t members,
                                       int64_t shuffles, uint64_t seed) {
  struct skat_tables tables;
  if (!skat_set_tables(players.size, &tables)) abort();  // Callers ask for the sizes first.

  IntList order = {0};
  stet_append(&order, players.data, players.size);
  struct skat_meetings met = {.counts = meetings.data, .members = members};
  if (!skat_best_shuffle(order.data, tables, met, shuffles, seed)) abort();
  return order;
}
