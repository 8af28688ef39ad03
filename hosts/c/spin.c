// Prints the readings of a made-up lot, one for every 2 mm, for inspect.c to read. The yarn is
// noisy, drifts, has slubs and thin places, and sometimes stops.
//
// Usage: spin METERS [WORN_MM], where WORN_MM is the circumference of a worn roller.
#include <inttypes.h>
#include <math.h>
#include <stdbool.h>
#include <stdio.h>
#include <stdlib.h>

enum { STEP_UM = 2000 };

// Returns a number from 0 up to 1. The sequence is the same on every run.
static double draw(void) {
  static uint64_t state = 1;
  state = state * 6364136223846793005u + 1442695040888963407u;
  return (double)(state >> 11) / 9007199254740992.0;
}

int main(int argc, char **argv) {
  if (argc != 2 && argc != 3) {
    fputs("Usage: spin METERS [WORN_MM]\n", stderr);
    return 2;
  }
  double lot_um = atof(argv[1]) * 1e6, worn_um = argc == 3 ? atof(argv[2]) * 1e3 : 0;

  double fault_size = 0, fault_end_um = 0;
  for (int64_t at = STEP_UM; at <= lot_um; at += STEP_UM) {
    if (draw() < 0.00004) {  // A fault about every 50 m, and mostly a short, mild one.
      bool is_thin = draw() < 0.25;
      fault_size = is_thin ? -0.4 - 0.4 * pow(draw(), 3) : 0.6 + 4 * pow(draw(), 5);
      fault_end_um = at + 4000 * pow(120, pow(draw(), 3));
    }

    double thickness = at < fault_end_um ? 1 + fault_size : 1;
    if (worn_um > 0 && fmod(at, worn_um) < 4000 && draw() < 0.3) thickness += 0.6;
    double noise = 0;
    for (int i = 0; i < 4; i++) noise += (draw() - 0.5) * 0.18;
    double drift = 1 + 0.2 * sin(at / 3e8);
    printf("%" PRId64 " %ld\n", at, lround(1000 * drift * thickness * (1 + noise)));

    if (draw() < 0.00001) {  // The yarn stops, and sags out of the sensor.
      for (int i = 0; i < 500; i++) printf("%" PRId64 " 0\n", at);
    }
  }
}
