// Times a run of two colliding galaxies: 20 steps of their close pass, and what they hold after
// three tides. Usage: bench [STARS [FILE]]. It writes every answer to FILE, to compare two builds.
#include <sys/resource.h>
#include <time.h>

#include "universe.h"

enum { STEPS = 20 };
static const double time_step = 0.05;

static FILE *answers;

static void record(const void *data, size_t size, size_t count) {
  if (answers && fwrite(data, size, count, answers) != count) exit(1);
}

static double seconds(void) {
  struct timespec now;
  clock_gettime(CLOCK_MONOTONIC, &now);
  return now.tv_sec + now.tv_nsec * 1e-9;
}

// Places the galaxies as they are when they're about to pass each other.
static void approach(Universe *u) {
  place_galaxies(u);
  for (size_t i = 0; i < u->count; i++) u->stars[i].position.x += u->stars[i].home ? -7.2 : 1.8;
}

static double time_close_pass(Universe *u) {
  approach(u);

  double spent = 0, energy = 0;
  for (int step = 0; step < STEPS; step++) {
    double start = seconds();
    gravity_EnergyOrProblem total = accelerate(u);
    spent += seconds() - start;
    if (total.kind == gravity_EnergyOrProblem_failed) exit(1);

    energy = total.ok.kinetic + total.ok.potential;
    if (step == 0) {
      record(u->accelerations.data, sizeof(gravity_Vector), u->count);
      record(u->energies.data, sizeof(gravity_Energy), u->count);
    }
    for (size_t i = 0; i < u->count; i++) {
      advance(&u->stars[i].velocity, u->accelerations.data[i], time_step);
      advance(&u->stars[i].position, u->stars[i].velocity, time_step);
    }
  }

  printf("%-16s %7.3f s  energy %.12f\n", "20 steps", spent, energy);
  return spent;
}

// A tide stretches the light galaxy along x and squeezes it along y, and its stars then coast.
// It spares a share of them, which are slowed so that they hold each other as a core.
static double time_tide(Universe *u, const char *name, double tide, double spared) {
  approach(u);
  for (size_t i = 1; i < u->count; i += GALAXIES) {
    Star *star = &u->stars[i];
    gravity_Vector offset = {star->position.x - 0.8, star->position.y - 1.6, star->position.z};
    gravity_Vector motion = {star->velocity.x + 0.88, star->velocity.y, star->velocity.z};
    double reach = 1 + hypot(hypot(offset.x, offset.y), offset.z) / 4;
    if (drand48() < spared) {
      advance(&star->velocity, motion, sqrt(spared) - 1);
    } else {
      advance(&star->velocity, (gravity_Vector){offset.x, -offset.y, 0}, tide / reach);
    }
    advance(&star->position, star->velocity, 1);
  }

  double start = seconds();
  if (find_bound(u).kind == gravity_NothingOrProblem_failed) exit(1);
  double spent = seconds() - start;

  record(u->is_bound.data, sizeof(bool), u->count);
  record(u->remnants.data, sizeof(gravity_Remnant), GALAXIES);
  printf("%-16s %7.3f s  holding %lld and %lld\n", name, spent,
         (long long)u->remnants.data[0].star_count, (long long)u->remnants.data[1].star_count);
  return spent;
}

int main(int argc, char **argv) {
  Universe u = universe_new(argc > 1 ? strtoul(argv[1], NULL, 10) : 1000000);
  if (argc > 2 && !(answers = fopen(argv[2], "wb"))) return 1;

  double spent = time_close_pass(&u);
  spent += time_tide(&u, "a third lost", 0.33, 0);
  spent += time_tide(&u, "a tenth left", 1.5, 0.09);
  spent += time_tide(&u, "just dissolved", 0.53, 0);

  struct rusage usage;
  getrusage(RUSAGE_SELF, &usage);
  printf("%-16s %7.3f s  peak memory %ld MB\n", "in all", spent, usage.ru_maxrss / 1024);
  universe_free(&u);
  return answers && fclose(answers) != 0;
}
