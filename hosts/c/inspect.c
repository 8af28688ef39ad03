// Inspects one lot. Standard input stands in for the sensor, with a line for each reading: the
// micrometers traveled since the lot began, and the thickness. All the settings are only samples.
#include <errno.h>
#include <inttypes.h>
#include <stdio.h>
#include <stdlib.h>
#include "yarn.h"

#define COUNT(array) (sizeof(array) / sizeof *(array))
#define LIST(array) {.data = (array), .size = COUNT(array)}
#define SOME(...) {.is_some = true, .value = __VA_ARGS__}
#define MM INT64_C(1000)
#define METER (1000 * MM)

static int64_t thick_percents[] = {45, 100, 150, 250, 400};
static int64_t thin_percents[] = {30, 45, 75};
static int64_t lengths[] = {0, 10 * MM, 20 * MM, 40 * MM, 80 * MM, 320 * MM};

static yarn_Limit fine[] = {
  {.kind = yarn_Kind_thick, .percent = 150, .length_um = 0},
  {.kind = yarn_Kind_thick, .percent = 100, .length_um = 10 * MM},
  {.kind = yarn_Kind_thick, .percent = 45, .length_um = 80 * MM},
  {.kind = yarn_Kind_thin, .percent = 30, .length_um = 80 * MM},
};
static yarn_Limit coarse[] = {
  {.kind = yarn_Kind_thick, .percent = 250, .length_um = 20 * MM},
  {.kind = yarn_Kind_thin, .percent = 45, .length_um = 320 * MM},
};
// Evenness, offsets and shares are in hundredths of a percent. A demand that's left out is unset.
static yarn_Grade grades[] = {
  {
    .limits = LIST(fine),
    .demands = {
      .min_length_um = SOME(1000 * METER),
      .max_evenness = SOME(1200),
      .max_offset = SOME(300),
      .max_cuts_per_100_km = SOME(1000),
      .off_count = SOME({.limit_percent = 10, .max_share = 200}),
      .no_pattern = true,
      .max_splices_per_100_km = SOME(200),
    },
  },
  {
    .limits = LIST(coarse),
    .demands = {
      .min_length_um = SOME(100 * METER),
      .max_evenness = SOME(2000),
      .max_cuts_per_100_km = SOME(1000),
      .max_splices_per_100_km = SOME(200),
    },
  },
};
static const char *grade_names[] = {"fine", "coarse"};

static yarn_Roller rollers[] = {
  {.circumference_um = 84800, .tolerance_um = 1 * MM},
  {.circumference_um = 94200, .tolerance_um = 1 * MM},
  {.circumference_um = 2544 * MM, .tolerance_um = 25 * MM},  // 84.8 mm, drafted 30 times.
};
static const char *roller_names[] = {"front bottom", "front top", "back bottom"};

static const char *kind_name(yarn_Kind kind) { return kind == yarn_Kind_thick ? "thick" : "thin"; }

// Prints the faults, with the grades that would cut each, and frees the list.
static void report_faults(yarn_FindingList *findings) {
  for (size_t i = 0; i < findings->size; i++) {
    const yarn_Fault *fault = &findings->data[i].fault;
    printf("%.3f m: %s by %" PRId64 "%% for %g mm", fault->start_um / 1e6, kind_name(fault->kind),
           fault->peak_percent, fault->length_um / 1e3);
    for (size_t g = 0; g < COUNT(grades); g++) {
      if (yarn_Grade_rejects(&grades[g], fault)) printf(", cut for %s", grade_names[g]);
    }
    putchar('\n');
  }
  yarn_drop_FindingList(findings);
}

static void report_classes(yarn_ClassCountList classes) {
  printf("%-12s", "from mm");
  for (size_t i = 0; i < COUNT(lengths); i++) printf("%7" PRId64, lengths[i] / MM);
  for (size_t i = 0; i < classes.size; i++) {
    yarn_Class cell = classes.data[i].class_;
    const int64_t *percents = cell.kind == yarn_Kind_thick ? thick_percents : thin_percents;
    if (cell.length_band == 0) {
      printf("\n%-6s%5" PRId64 "%%", kind_name(cell.kind), percents[cell.size_band]);
    }
    printf("%7" PRId64, classes.data[i].count);
  }
  putchar('\n');
}

static void report_roller(const char *name, yarn_Verdict verdict) {
  printf("The %s roller ", name);
  switch (verdict.kind) {
    case yarn_Verdict_no_pattern:
      puts("shows no pattern.");
      break;
    case yarn_Verdict_worn:
      puts("is worn.");
      break;
    case yarn_Verdict_also_fits:
      printf("shows a pattern that also fits the %s one.\n", roller_names[verdict.also_fits]);
      break;
    case yarn_Verdict_shorter_spacing:
      printf("shows a pattern that also repeats every %.0f mm.\n", verdict.shorter_spacing / 1e3);
      break;
  }
}

// A figure has at most 14 digits, so a double prints it exactly.
static double percent(int64_t hundredths) { return hundredths / 100.0; }

static void report_stretch(const char *title, yarn_Stretch stretch) {
  printf("%s: %.3f m from %.3f m, with evenness %.2f%% and offset %.2f%%\n", title,
         stretch.length_um / 1e6, stretch.start_um / 1e6, percent(stretch.evenness),
         percent(stretch.offset));
}

static void report_figures(yarn_LotFiguresOrNone figures) {
  if (!figures.is_some) {
    puts("No stretch is full, so there are no figures for evenness.");
    return;
  }
  printf("Evenness (CV): %.2f%%\n", percent(figures.value.evenness));
  printf("Offset from the nominal: %.2f%%\n", percent(figures.value.offset));
  report_stretch("Least even stretch", figures.value.least_even);
  report_stretch("Stretch furthest from the nominal", figures.value.furthest_off);
}

static void report_miss(yarn_Demand missed, const yarn_Demands *demands) {
  switch (missed) {
    case yarn_Demand_evenness:
      printf("- Its evenness figure is over %.2f%%.\n", percent(demands->max_evenness.value));
      break;
    case yarn_Demand_offset:
      printf("- It's more than %.2f%% from the nominal.\n", percent(demands->max_offset.value));
      break;
    case yarn_Demand_cuts:
      printf("- It needs over %" PRId64 " cuts per 100 km.\n", demands->max_cuts_per_100_km.value);
      break;
    case yarn_Demand_off_count:
      printf("- Over %.2f%% of it is off count.\n", percent(demands->off_count.value.max_share));
      break;
    case yarn_Demand_no_pattern:
      puts("- A roller shows a pattern.");
      break;
    case yarn_Demand_splices:
      printf("- It's judged to need over %" PRId64 " splices per 100 km.\n",
             demands->max_splices_per_100_km.value);
      break;
  }
}

static void report_grade(const char *name, const yarn_Demands *demands, yarn_GradeReport report) {
  if (report.figures.is_some) {
    yarn_GradeFigures figures = report.figures.value;
    printf("Cuts per 100 km for %s cloth: %" PRId64 "\n", name, figures.cuts_per_100_km);
    printf("Splices per 100 km for %s cloth: %" PRId64 "\n", name, figures.splices_per_100_km);
    if (figures.judged_splices_per_100_km != figures.splices_per_100_km) {
      printf("That's judged as %" PRId64 ", since milder or unlike faults hold a burst together.\n",
             figures.judged_splices_per_100_km);
    }
    if (figures.off_count_share.is_some) {
      printf("Yarn more than %" PRId64 "%% off count for %s cloth: %.2f%%\n",
             demands->off_count.value.limit_percent, name, percent(figures.off_count_share.value));
    }
  }
  switch (report.decision.kind) {
    case yarn_Decision_too_short:
      printf("The lot is too short to judge for %s cloth.\n", name);
      break;
    case yarn_Decision_passed:
      printf("The lot passes for %s cloth.\n", name);
      break;
    case yarn_Decision_failed:
      printf("The lot fails for %s cloth:\n", name);
      for (size_t i = 0; i < report.decision.failed.size; i++) {
        report_miss(report.decision.failed.data[i], demands);
      }
      break;
  }
}

static void report_lot(const yarn_Lot *lot) {
  yarn_Summary summary = yarn_Lot_summary(lot);
  printf("\nLength: %.3f m, faults: %" PRId64 "\n", summary.length_um / 1e6, summary.fault_count);
  report_classes(summary.classes);
  for (size_t i = 0; i < summary.cuts.size; i++) {
    printf("Cuts for %s cloth: %" PRId64 "\n", grade_names[i], summary.cuts.data[i]);
    printf("Splices for %s cloth: %" PRId64 "\n", grade_names[i], summary.splices.data[i]);
  }
  for (size_t i = 0; i < summary.rollers.size; i++) {
    report_roller(roller_names[i], summary.rollers.data[i].verdict);
  }

  putchar('\n');
  report_figures(summary.figures);
  for (size_t i = 0; i < summary.grades.size; i++) {
    report_grade(grade_names[i], &grades[i].demands, summary.grades.data[i]);
  }
  yarn_IntOrNone first = summary.first_passed;
  printf("First grade that it passes: %s\n", first.is_some ? grade_names[first.value] : "none");
  yarn_drop_Summary(&summary);
}

// Reads a line without its ending, or returns false if there are no more. One that's too long, or
// has a zero byte in it, is given as empty.
static bool read_line(char *line, size_t capacity) {
  int byte = getchar();
  if (byte == EOF) return false;

  size_t size = 0;
  for (; byte != '\n' && byte != EOF; byte = getchar()) {
    if (byte == '\0' || size + 1 == capacity) {
      size = 0;
      break;
    }
    line[size++] = (char)byte;
  }
  if (size > 0 && line[size - 1] == '\r') size--;
  line[size] = '\0';
  return true;
}

static bool parse_reading(const char *line, int64_t *traveled_um, uint32_t *thickness) {
  char *middle, *end;
  errno = 0;
  *traveled_um = strtoll(line, &middle, 10);
  long long value = strtoll(middle, &end, 10);
  *thickness = (uint32_t)value;
  bool is_parted = *middle == ' ' || *middle == '\t';
  return errno == 0 && is_parted && *end == '\0' && value == *thickness;
}

// Pushes every reading, and returns false if they couldn't all be read, or can't be trusted.
static bool read_sensor(yarn_Lot *lot) {
  char line[100];
  for (long long number = 1; read_line(line, sizeof line); number++) {
    int64_t traveled_um;
    uint32_t thickness;
    if (!parse_reading(line, &traveled_um, &thickness)) {
      fprintf(stderr, "Line %lld isn't a length and a thickness.\n", number);
      return false;
    }

    yarn_FindingListOrWentBackward pushed = yarn_Lot_push(lot, traveled_um, thickness);
    if (pushed.kind == yarn_FindingListOrWentBackward_ok) {
      report_faults(&pushed.ok);
    } else if (traveled_um >= pushed.failed.furthest_um - METER) {
      fprintf(stderr, "Line %lld goes backward, and was skipped.\n", number);
    } else {
      // The furthest total may be the wrong one, and then all the yarn up to it would go unseen.
      fprintf(stderr, "Line %lld goes back more than 1 m, so the lot can't be judged.\n", number);
      return false;
    }
  }
  if (ferror(stdin)) perror("Can't read the readings");
  return !ferror(stdin);
}

static void report_refusal(yarn_BadSettings reason) {
  if (reason.kind == yarn_BadSettings_negative_demand) {
    fprintf(stderr, "The settings were refused: the %s grade has a negative demand.\n",
            grade_names[reason.negative_demand]);
  } else {
    fprintf(stderr, "The settings were refused: see yarn_BadSettings, case %d.\n", reason.kind);
  }
}

int main(void) {
  yarn_Settings settings = {
    .nominal_thickness = 1000,
    .stretch_um = 20000 * MM,
    .join_um = 4 * MM,
    .table = {
      .thick_percents = LIST(thick_percents),
      .thin_percents = LIST(thin_percents),
      .lengths_um = LIST(lengths),
    },
    .grades = LIST(grades),
    .rollers = LIST(rollers),
    .splice_reach_um = 1 * METER,
  };
  yarn_LotOrBadSettings made = yarn_Lot_new(&settings);
  if (made.kind == yarn_LotOrBadSettings_failed) {
    report_refusal(made.failed);
    return 2;
  }

  bool is_complete = read_sensor(&made.ok);
  if (is_complete) {
    yarn_FindingList last = yarn_Lot_finish(&made.ok);
    report_faults(&last);
    report_lot(&made.ok);
  }
  yarn_drop_Lot(&made.ok);
  if (fflush(stdout) != 0 || ferror(stdout)) {
    fputs("Can't write the report.\n", stderr);
    return 1;
  }
  return is_complete ? 0 : 1;
}
