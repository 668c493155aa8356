#include "seating.h"

#include <stdlib.h>
#include <string.h>

bool skat_set_tables(size_t players, struct skat_tables *tables) {
  /* Each table for three makes up for one player who is missing from a multiple of four. */
  size_t threes = (4 - players % 4) % 4;
  if (players == 0 || players < 3 * threes) return false;

  tables->fours = (players - 3 * threes) / 4;
  tables->threes = threes;
  return true;
}

size_t skat_table_count(struct skat_tables tables) { return tables.fours + tables.threes; }

size_t skat_table_size(struct skat_tables tables, size_t table) {
  return table < tables.fours ? 4 : 3;
}

/* SplitMix64. Unlike rand(), it gives the same numbers for a seed on every machine. */
static uint64_t next_random(uint64_t *state) {
  uint64_t bits = *state += 0x9e3779b97f4a7c15u;
  bits = (bits ^ (bits >> 30)) * 0xbf58476d1ce4e5b9u;
  bits = (bits ^ (bits >> 27)) * 0x94d049bb133111ebu;
  return bits ^ (bits >> 31);
}

static void shuffle(int64_t *players, size_t count, uint64_t *state) {
  for (size_t left = count; left > 1; left--) {
    size_t chosen = next_random(state) % left;
    int64_t player = players[chosen];
    players[chosen] = players[left - 1];
    players[left - 1] = player;
  }
}

static size_t count_repeats(const int64_t *players, struct skat_tables tables,
                            struct skat_meetings meetings) {
  size_t repeats = 0;
  for (size_t table = 0; table < skat_table_count(tables); table++) {
    size_t size = skat_table_size(tables, table);
    for (size_t seat = 0; seat < size; seat++) {
      const uint32_t *met = meetings.counts + (size_t)players[seat] * meetings.members;
      for (size_t other = 0; other < seat; other++) repeats += met[players[other]] > 0;
    }
    players += size;
  }
  return repeats;
}

bool skat_best_shuffle(int64_t *players, struct skat_tables tables, struct skat_meetings meetings,
                       uint64_t shuffles, uint64_t seed) {
  size_t count = 4 * tables.fours + 3 * tables.threes;
  size_t bytes = count * sizeof *players;
  int64_t *trial = malloc(bytes);
  if (!trial) return false;
  memcpy(trial, players, bytes);

  size_t fewest = SIZE_MAX;
  for (uint64_t tried = 0; tried < shuffles && fewest > 0; tried++) {
    shuffle(trial, count, &seed);
    size_t repeats = count_repeats(trial, tables, meetings);
    if (repeats < fewest) {
      fewest = repeats;
      memcpy(players, trial, bytes);
    }
  }

  free(trial);
  return true;
}
