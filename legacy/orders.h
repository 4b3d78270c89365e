/*
 * Gate order files for the training simulator.
 *
 * An order is ASCII text in fixed columns, and every line ends with a line feed:
 *
 *   SPILLWAY 04             the number of gates
 *   FROM 000 000 005 002    each gate's notch before the order, from the left bank
 *   00001 +2 XX..           stage 1 opens gates 1 and 2 by two notches each
 *   00002 -1 ..X.           stage 2 closes gate 3 by one notch
 *   END 00002               the number of stages
 *
 * Stages are numbered from 1 with no gaps. Each is one record, which moves at least one gate.
 * This module knows nothing of a dam's limits.
 */
#ifndef ORDERS_H
#define ORDERS_H

#include <stddef.h>
#include <stdio.h>

#define ORDER_MAX_GATES 64
#define ORDER_MAX_NOTCH 999
#define ORDER_MAX_STEP 9

typedef struct {
  int line;           /* counted from 1 */
  const char *reason; /* a string constant */
} order_error;

/* Is shown every gate's notch. The array is only valid during the call. */
typedef void order_visitor(void *context, const int *notches, int gate_count);

/*
 * Writes an order that takes one gate at a time to its target, from the left bank to the right.
 * The caller keeps gate_count and the notches in range, and checks the stream for errors.
 */
void order_write(FILE *out, int gate_count, const int *present, const int *target);

/*
 * Plays an order, and calls visit at the start and after each stage. Returns 1 if the whole order
 * is valid. Otherwise it fills in error and returns 0, and may already have visited some stages.
 */
int order_replay(const char *text, size_t size, order_visitor *visit, void *context,
                 order_error *error);

#endif
