#include "orders.h"

#include <stdlib.h>
#include <string.h>

void order_write(FILE *out, int gate_count, const int *present, const int *target) {
  fprintf(out, "SPILLWAY %02d\nFROM", gate_count);
  for (int gate = 0; gate < gate_count; gate++) fprintf(out, " %03d", present[gate]);
  fputc('\n', out);

  int stages = 0;
  for (int gate = 0; gate < gate_count; gate++) {
    char sign = target[gate] > present[gate] ? '+' : '-';
    for (int left = abs(target[gate] - present[gate]); left > 0; left -= ORDER_MAX_STEP) {
      fprintf(out, "%05d %c%d ", ++stages, sign, left < ORDER_MAX_STEP ? left : ORDER_MAX_STEP);
      for (int column = 0; column < gate_count; column++) fputc(column == gate ? 'X' : '.', out);
      fputc('\n', out);
    }
  }

  fprintf(out, "END %05d\n", stages);
}

typedef struct {
  const char *at, *end;
  int line;
  int gate_count;
  int notches[ORDER_MAX_GATES];
} player;

/* Steps over word if it comes next, and returns whether it did. */
static int skip(player *p, const char *word) {
  size_t size = strlen(word);
  if ((size_t)(p->end - p->at) < size || memcmp(p->at, word, size) != 0) return 0;
  p->at += size;
  return 1;
}

static int skip_line_end(player *p) {
  if (!skip(p, "\n")) return 0;
  p->line++;
  return 1;
}

/* Reads exactly width digits, or returns -1. */
static int read_number(player *p, int width) {
  int number = 0;
  for (; width > 0; width--, p->at++) {
    if (p->at == p->end || *p->at < '0' || *p->at > '9') return -1;
    number = number * 10 + (*p->at - '0');
  }

  return number;
}

/* Each play_ function returns what's wrong with its part of the order, or NULL. */

static const char *play_header(player *p) {
  if (!skip(p, "SPILLWAY ")) return "expected SPILLWAY";
  p->gate_count = read_number(p, 2);
  if (p->gate_count < 1 || p->gate_count > ORDER_MAX_GATES) return "expected 01 to 64 gates";
  if (!skip_line_end(p)) return "expected the end of the line";

  if (!skip(p, "FROM")) return "expected FROM";
  for (int gate = 0; gate < p->gate_count; gate++) {
    p->notches[gate] = skip(p, " ") ? read_number(p, 3) : -1;
    if (p->notches[gate] < 0) return "expected a notch for each gate";
  }

  return skip_line_end(p) ? NULL : "expected the end of the line";
}

static const char *play_record(player *p, int stage) {
  if (read_number(p, 5) != stage) return "expected the next stage or END";
  int sign = skip(p, " +") ? 1 : skip(p, " -") ? -1 : 0;
  int step = read_number(p, 1);
  if (sign == 0 || step < 1 || !skip(p, " ")) return "expected + or - and 1 to 9 notches";

  int moved = 0;
  for (int gate = 0; gate < p->gate_count; gate++) {
    if (skip(p, ".")) continue;
    if (!skip(p, "X")) return "expected X or . for each gate";
    p->notches[gate] += sign * step;
    if (p->notches[gate] < 0 || p->notches[gate] > ORDER_MAX_NOTCH) return "a gate hits its stop";
    moved++;
  }

  if (moved == 0) return "no gate moves";
  return skip_line_end(p) ? NULL : "expected the end of the line";
}

static const char *play_order(player *p, order_visitor *visit, void *context) {
  const char *reason = play_header(p);
  if (reason) return reason;
  visit(context, p->notches, p->gate_count);

  int stages = 0;
  while (!skip(p, "END ")) {
    reason = play_record(p, ++stages);
    if (reason) return reason;
    visit(context, p->notches, p->gate_count);
  }

  if (read_number(p, 5) != stages) return "expected the number of stages";
  if (!skip_line_end(p)) return "expected the end of the line";
  return p->at == p->end ? NULL : "expected nothing after END";
}

int order_replay(const char *text, size_t size, order_visitor *visit, void *context,
                 order_error *error) {
  player p = {.at = text, .end = text + size, .line = 1};
  const char *reason = play_order(&p, visit, context);
  if (reason) *error = (order_error){.line = p.line, .reason = reason};
  return reason == NULL;
}
