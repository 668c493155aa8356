/* The league's old seating module. It seats one round at a time, and keeps no state. */
#ifndef SEATING_H
#define SEATING_H

#include <stdbool.h>
#include <stddef.h>
#include <stdint.h>

/* A round's tables. Those for four come first. */
struct skat_tables {
  size_t fours;
  size_t threes;
};

/* Members a and b have shared a table counts[a * members + b] times. */
struct skat_meetings {
  const uint32_t *counts;
  size_t members;
};

/* Sets as many tables for four as possible. Returns false for 0, 1, 2 or 5 players. */
bool skat_set_tables(size_t players, struct skat_tables *tables);

size_t skat_table_count(struct skat_tables tables);
size_t skat_table_size(struct skat_tables tables, size_t table);

/*
 * Shuffles the players up to `shuffles` times, and leaves them in the first order that had the
 * fewest repeated pairings. They fill the tables in that order. There has to be one player for each
 * seat, and each has to be below meetings.members. Returns false if memory ran out.
 */
bool skat_best_shuffle(int64_t *players, struct skat_tables tables, struct skat_meetings meetings,
                       uint64_t shuffles, uint64_t seed);

#endif
