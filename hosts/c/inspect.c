// Inspects one lot. Standard input stands in for the sensor, with a line for each reading: the
// micrometers traveled since the lot began, and the thickness. All the settings are only samples.
#include <errno.h>
#include <inttypes.h>
#include <stdio.h>
#include <stdlib.h>
#include "yarn.h"

#define COUNT(array) (sizeof(array) / sizeof *(array))
#define LIST(array) {.data = (array), .size = COUNT(array)}
#define MM INT64_C(1000)

static int64_t thick_percents[] = {45, 100, 150, 250, 400};
static int64_t thin_percents[] = {30, 45, 75};
static int64_t lengths[] = {0, 10 * MM, 20 * MM, 40 * MM, 80 * MM, 320 * MM};

static yarn_Limit fine[] = {
  {.kind = yarn_Kind_thick, .percent = 150, .length_um = 0},
  {.kind = yarn_Kind_thick, .percent = 100, .length_um = 10 * MM},
  {.kind = yarn_Kind_thick, .percent = 45, .length_um = 80 * MM},
  {.kind = yarn_Kind_thin, .percent = 30, .length_um = 80 * MM},
};
static yarn_Limit coarse[] = {
  {.kind = yarn_Kind_thick, .percent = 250, .length_um = 20 * MM},
  {.kind = yarn_Kind_thin, .percent = 45, .length_um = 320 * MM},
};
static yarn_Grade grades[] = {{.limits = LIST(fine)}, {.limits = LIST(coarse)}};
static const char *grade_names[] = {"fine", "coarse"};

static yarn_Roller rollers[] = {
  {.circumference_um = 84800, .tolerance_um = 1 * MM},
  {.circumference_um = 94200, .tolerance_um = 1 * MM},
  {.circumference_um = 2544 * MM, .tolerance_um = 25 * MM},  // 84.8 mm, drafted 30 times.
};
static const char *roller_names[] = {"front bottom", "front top", "back bottom"};

static const char *kind_name(yarn_Kind kind) { return kind == yarn_Kind_thick ? "thick" : "thin"; }

// Prints the faults, with the grades that would cut each, and frees the list.
static void report_faults(yarn_FindingList *findings) {
  for (size_t i = 0; i < findings->size; i++) {
    const yarn_Fault *fault = &findings->data[i].fault;
    printf("%.3f m: %s by %" PRId64 "%% for %g mm", fault->start_um / 1e6, kind_name(fault->kind),
           fault->peak_percent, fault->length_um / 1e3);
    for (size_t g = 0; g < COUNT(grades); g++) {
      if (yarn_Grade_rejects(&grades[g], fault)) printf(", cut for %s", grade_names[g]);
    }
    putchar('\n');
  }
  yarn_drop_FindingList(findings);
}

static void report_classes(yarn_ClassCountList classes) {
  printf("%-12s", "from mm");
  for (size_t i = 0; i < COUNT(lengths); i++) printf("%7" PRId64, lengths[i] / MM);
  for (size_t i = 0; i < classes.size; i++) {
    yarn_Class cell = classes.data[i].class_;
    const int64_t *percents = cell.kind == yarn_Kind_thick ? thick_percents : thin_percents;
    if (cell.length_band == 0) {
      printf("\n%-6s%5" PRId64 "%%", kind_name(cell.kind), percents[cell.size_band]);
    }
    printf("%7" PRId64, classes.data[i].count);
  }
  putchar('\n');
}

static void report_roller(const char *name, yarn_Verdict verdict) {
  printf("The %s roller ", name);
  switch (verdict.kind) {
    case yarn_Verdict_no_pattern:
      puts("shows no pattern.");
      break;
    case yarn_Verdict_worn:
      puts("is worn.");
      break;
    case yarn_Verdict_also_fits:
      printf("shows a pattern that also fits the %s one.\n", roller_names[verdict.also_fits]);
      break;
    case yarn_Verdict_shorter_spacing:
      printf("shows a pattern that also repeats every %.0f mm.\n", verdict.shorter_spacing / 1e3);
      break;
  }
}

static void report_lot(const yarn_Lot *lot) {
  yarn_Summary summary = yarn_Lot_summary(lot);
  printf("\nLength: %.3f m, faults: %" PRId64 "\n", summary.length_um / 1e6, summary.fault_count);
  report_classes(summary.classes);
  for (size_t i = 0; i < summary.cuts.size; i++) {
    printf("Cuts for %s cloth: %" PRId64 "\n", grade_names[i], summary.cuts.data[i]);
  }
  for (size_t i = 0; i < summary.rollers.size; i++) {
    report_roller(roller_names[i], summary.rollers.data[i].verdict);
  }
  yarn_drop_Summary(&summary);
}

// Reads a line without its ending, or returns false if there are no more. One that's too long, or
// has a zero byte in it, is given as empty.
static bool read_line(char *line, size_t capacity) {
  int byte = getchar();
  if (byte == EOF) return false;

  size_t size = 0;
  for (; byte != '\n' && byte != EOF; byte = getchar()) {
    if (byte == '\0' || size + 1 == capacity) {
      size = 0;
      break;
    }
    line[size++] = (char)byte;
  }
  if (size > 0 && line[size - 1] == '\r') size--;
  line[size] = '\0';
  return true;
}

static bool parse_reading(const char *line, int64_t *traveled_um, uint32_t *thickness) {
  char *middle, *end;
  errno = 0;
  *traveled_um = strtoll(line, &middle, 10);
  long long value = strtoll(middle, &end, 10);
  *thickness = (uint32_t)value;
  bool is_parted = *middle == ' ' || *middle == '\t';
  return errno == 0 && is_parted && *end == '\0' && value == *thickness;
}

// Pushes every reading, and returns false if they couldn't all be read.
static bool read_sensor(yarn_Lot *lot) {
  char line[100];
  for (long long number = 1; read_line(line, sizeof line); number++) {
    int64_t traveled_um;
    uint32_t thickness;
    if (!parse_reading(line, &traveled_um, &thickness)) {
      fprintf(stderr, "Line %lld isn't a length and a thickness.\n", number);
      return false;
    }

    yarn_FindingListOrWentBackward pushed = yarn_Lot_push(lot, traveled_um, thickness);
    if (pushed.kind == yarn_FindingListOrWentBackward_ok) report_faults(&pushed.ok);
    else fprintf(stderr, "Line %lld goes backward, and was skipped.\n", number);
  }
  if (ferror(stdin)) perror("Can't read the readings");
  return !ferror(stdin);
}

int main(void) {
  yarn_Settings settings = {
    .nominal_thickness = 1000,
    .stretch_um = 20000 * MM,
    .join_um = 4 * MM,
    .table = {
      .thick_percents = LIST(thick_percents),
      .thin_percents = LIST(thin_percents),
      .lengths_um = LIST(lengths),
    },
    .grades = LIST(grades),
    .rollers = LIST(rollers),
  };
  yarn_LotOrBadSettings made = yarn_Lot_new(&settings);
  if (made.kind == yarn_LotOrBadSettings_failed) {
    fprintf(stderr, "The settings were refused: see yarn_BadSettings, case %d.\n", made.failed.kind);
    return 2;
  }

  bool is_complete = read_sensor(&made.ok);
  if (is_complete) {
    yarn_FindingList last = yarn_Lot_finish(&made.ok);
    report_faults(&last);
    report_lot(&made.ok);
  }
  yarn_drop_Lot(&made.ok);
  if (fflush(stdout) != 0 || ferror(stdout)) {
    fputs("Can't write the report.\n", stderr);
    return 1;
  }
  return is_complete ? 0 : 1;
}
