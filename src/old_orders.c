// The C side of old_orders.stet, which passes each call on to the old module.
// files: legacy
// cc: -Ilegacy legacy/orders.c
#include <stdio.h>
#include <stdlib.h>
#include "orders.h"
#include "stet.h"

// The operation's `require` and its types keep the sizes and the notches in range.
static Text old_orders_write(IntList present, IntList target) {
  int from[ORDER_MAX_GATES], to[ORDER_MAX_GATES];
  for (size_t gate = 0; gate < present.size; gate++) {
    from[gate] = (int)present.data[gate];
    to[gate] = (int)target.data[gate];
  }

  char *buffer;
  size_t size;
  FILE *out = open_memstream(&buffer, &size);
  if (!out) abort();
  order_write(out, (int)present.size, from, to);
  if (ferror(out) || fclose(out) != 0) abort();

  Text order = stet_text(buffer, size);
  free(buffer);
  return order;
}

static void keep_openings(void *history, const int *notches, int gate_count) {
  IntList openings = {.data = stet_allocate(gate_count * sizeof(int64_t)), .size = gate_count};
  for (int gate = 0; gate < gate_count; gate++) openings.data[gate] = notches[gate];
  stet_push((IntListList *)history, openings);
}

static StetOutcome old_orders_replay(Text order, StetOutcome ok(IntListList result)) {
  IntListList history = {0};
  order_error error;
  if (order_replay(order.data, order.size, keep_openings, &history, &error)) return ok(history);
  return fail_with_BadOrder((BadOrder){.line = error.line, .reason = stet_string(error.reason)});
}
