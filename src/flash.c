// The chip simulator behind flash.stet. Like NOR flash, it can clear any bit, but can only set bits
// by erasing their whole block.
#include <stdlib.h>
#include "stet.h"

enum { BLOCK_COUNT = 3, BLOCK_BITS = 32 };

typedef enum { CELL_SET, CELL_WEAK, CELL_CLEARED } Cell;

struct Chip {
  Cell blocks[BLOCK_COUNT][BLOCK_BITS];
};

_Static_assert(sizeof(ReadingArray3) == BLOCK_COUNT * sizeof(Reading), "block_count has changed");

static bool has_bit(uint32_t word, int bit) { return word >> bit & 1; }

// Returns the bits of a block whose cells are in this state.
static uint32_t bits_in(const Cell *cells, Cell state) {
  uint32_t bits = 0;
  for (int bit = 0; bit < BLOCK_BITS; bit++) {
    if (cells[bit] == state) bits |= UINT32_C(1) << bit;
  }
  return bits;
}

// Drives the chosen cells toward a state, for as long as the power lasts.
static StetOutcome drive(Cell *cells, uint32_t chosen, Cell target, Power power, StetOutcome ok(void)) {
  if (power != Power_cut_before) {
    uint32_t changing = chosen & ~bits_in(cells, target);
    int can_finish = __builtin_popcount(changing);
    if (power == Power_cut_halfway) can_finish /= 2;

    for (int bit = 0; bit < BLOCK_BITS; bit++) {
      if (has_bit(changing, bit)) cells[bit] = can_finish-- > 0 ? target : CELL_WEAK;
    }
  }
  return power == Power_steady ? ok() : fail_with_PowerLost((PowerLost){0});
}

static Chip *flash_Chip_holding(ReadingArray3 blocks) {
  Chip *chip = malloc(sizeof *chip);
  if (!chip) abort();

  for (int block = 0; block < BLOCK_COUNT; block++) {
    Reading reading = blocks.data[block];
    for (int bit = 0; bit < BLOCK_BITS; bit++) {
      chip->blocks[block][bit] = has_bit(reading.set, bit)       ? CELL_SET
                                 : has_bit(reading.cleared, bit) ? CELL_CLEARED
                                                                 : CELL_WEAK;
    }
  }
  return chip;
}

static Reading flash_Chip_read(Chip *self, int64_t block, uint32_t spent) {
  (void)spent;  // Using it here would hide the faults that it's meant to catch.
  const Cell *cells = self->blocks[block];
  return (Reading){.set = bits_in(cells, CELL_SET), .cleared = bits_in(cells, CELL_CLEARED)};
}

static StetOutcome flash_Chip_program(Chip *self, int64_t block, uint32_t word, Power power, StetOutcome ok(void)) {
  Cell *cells = self->blocks[block];
  if (word & ~bits_in(cells, CELL_SET)) return fail_with_NeedsErase((NeedsErase){0});
  return drive(cells, ~word, CELL_CLEARED, power, ok);
}

static StetOutcome flash_Chip_erase(Chip *self, int64_t block, Power power, StetOutcome ok(void)) {
  return drive(self->blocks[block], UINT32_MAX, CELL_SET, power, ok);
}

static void flash_free_Chip(Chip *self) { free(self); }
