// A small simulator. A light galaxy passes through a heavy one, and loses stars to the tide.
#include "universe.h"

enum { STARS = 10000, STEPS = 600, STEPS_PER_REPORT = 100 };
static const double time_step = 0.05;

static void give_up(gravity_Problem problem) {
  gravity_Str message = gravity_Problem_message(&problem);
  fprintf(stderr, "gravity: %.*s\n", (int)message.size, message.data);
  exit(1);
}

// Fills in the accelerations, and returns the total energy.
static double update_gravity(Universe *u) {
  gravity_EnergyOrProblem total = accelerate(u);
  if (total.kind == gravity_EnergyOrProblem_failed) give_up(total.failed);
  return total.ok.kinetic + total.ok.potential;
}

static void drift(Universe *u, double time) {
  for (size_t i = 0; i < u->count; i++) advance(&u->stars[i].position, u->stars[i].velocity, time);
}

static void kick(Universe *u, double time) {
  update_gravity(u);
  for (size_t i = 0; i < u->count; i++) {
    advance(&u->stars[i].velocity, u->accelerations.data[i], time);
  }
}

static void report(Universe *u, double time) {
  gravity_NothingOrProblem outcome = find_bound(u);
  if (outcome.kind == gravity_NothingOrProblem_failed) give_up(outcome.failed);

  gravity_Remnant heavy = u->remnants.data[0], light = u->remnants.data[1];
  gravity_Vector a = heavy.position, b = light.position;
  double distance = hypot(hypot(a.x - b.x, a.y - b.y), a.z - b.z);
  printf("%4.0f %9.5f %9.1f %12.3f %12.3f\n", time, update_gravity(u), distance, heavy.mass,
         light.mass);
}

static void report_census(Universe *u) {
  gravity_NothingOrProblem outcome = take_census(u);
  if (outcome.kind == gravity_NothingOrProblem_failed) give_up(outcome.failed);

  puts("\nclosing census");
  for (int galaxy = 0; galaxy < GALAXIES; galaxy++) {
    gravity_Fate fate = u->fates.data[galaxy];
    if (fate.status == gravity_survives) {
      printf("galaxy %d survives, with %lld stars of mass %.3f, of which %.3f has another home\n",
             galaxy, (long long)fate.held.star_count, fate.held.mass, fate.held.foreign_mass);
    } else if (fate.status == gravity_merged) {
      printf("galaxy %d has merged into galaxy %lld\n", galaxy, (long long)fate.merged_into);
    } else {
      printf("galaxy %d has dissolved\n", galaxy);
    }
  }

  size_t free_stars = 0;
  for (size_t i = 0; i < u->count; i++) {
    free_stars += u->memberships.data[i].holder == gravity_no_galaxy;
  }
  printf("%zu stars are free\n", free_stars);
}

int main(void) {
  Universe u = universe_new(STARS);
  place_galaxies(&u);

  puts("time    energy  distance  heavy holds  light holds");
  report(&u, 0);
  for (int step = 1; step <= STEPS; step++) {
    drift(&u, time_step / 2);
    kick(&u, time_step);
    drift(&u, time_step / 2);
    if (step % STEPS_PER_REPORT == 0) report(&u, step * time_step);
  }

  report_census(&u);
  universe_free(&u);
}
