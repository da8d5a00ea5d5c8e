// Tests what only the built library shows: C's layouts, its threads, and a million stars.
#include <assert.h>
#include <limits.h>
#include <pthread.h>
#include <string.h>
#include <time.h>

#include "universe.h"

#define BYTES(slice) ((slice).size * sizeof *(slice).data)
#define SCRIBBLE(slice) memset((slice).data, 0xA5, BYTES(slice))
#define SAME(a, b) (memcmp((a).data, (b).data, BYTES(a)) == 0)

static Universe galaxies(size_t count) {
  Universe u = universe_new(count);
  place_galaxies(&u);
  return u;
}

static void pile_up(Universe *u) {
  for (size_t i = 0; i < u->count; i++) u->stars[i].position = (gravity_Vector){0.1, 0.2, 0.3};
}

// Nine in ten of the light galaxy's stars.
static bool is_lost(size_t star) { return star % GALAXIES == 1 && star / GALAXIES % 10 != 0; }

static void scatter_lost_stars(Universe *u) {
  for (size_t i = 0; i < u->count; i++) {
    if (!is_lost(i)) continue;
    u->stars[i].position = around((gravity_Vector){0, 0, 0}, 50 * cbrt(drand48()));
    u->stars[i].velocity = around((gravity_Vector){2, 0, 0}, cbrt(drand48()));
  }

  // The core keeps the mass that its stars' speeds were drawn for.
  for (size_t i = 1; i < u->count; i += GALAXIES) u->stars[i].mass *= 10;
}

// Gives both galaxies one number, 100 apart, with the light one receding at this many times their
// escape speed. A star with a tenth of their mass is passing through the heavy one's center.
static void make_one_galaxy(Universe *u, double pace) {
  for (size_t i = 0; i < u->count; i++) {
    Star *star = &u->stars[i];
    if (star->home == 1) {
      star->position.x += 90;
      star->velocity.x += 1.1 + pace * sqrt(2 * 1.25 / 100);
    }
    star->home = 0;
  }
  u->stars[0] = (Star){.position = {-2, -0.4, 0}, .velocity = {0, 10, 0}, .mass = 0.125};
}

static void part_galaxies(Universe *u) { make_one_galaxy(u, 2); }

// One galaxy in equilibrium, whose stars take turns to have each home.
static void merge_galaxies(Universe *u) {
  Universe pair = galaxies(GALAXIES * u->count);
  for (size_t i = 0; i < u->count; i++) {
    u->stars[i] = pair.stars[GALAXIES * i];
    u->stars[i].home = i % GALAXIES;
  }
  universe_free(&pair);
}

// Stars 0 and 1 become the nuclei. The first rests in the middle, and the second is leaving it.
static void kick_a_nucleus(Universe *u) {
  static const int64_t nuclei[GALAXIES] = {0, 1};
  merge_galaxies(u);
  u->nuclei = (gravity_IntSlice){nuclei, GALAXIES};
  u->stars[0] = (Star){.position = {-2, -0.4, 0}, .velocity = {0.22, 0, 0}, .mass = 0.01};
  u->stars[1] = (Star){.position = {-2, -0.3, 0}, .velocity = {0, 10, 0}, .mass = 1e-3, .home = 1};
}

// The same two become black holes, in a circular orbit near the middle.
static void pair_the_nuclei(Universe *u) {
  kick_a_nucleus(u);
  u->settings.softening = 1e-4;
  for (int i = 0; i < GALAXIES; i++) {
    double side = 1 - 2 * i;
    u->stars[i] = (Star){{-2 + side * 0.00025, -0.4, 0}, {0.22, side * sqrt(10), 0}, 0.01, i};
  }
}

static void leave_whole(Universe *u) { (void)u; }

typedef enum { ACCELERATE, FIND_BOUND, TAKE_CENSUS } Call;

static bool succeeds(Call call, Universe *u) {
  if (call == ACCELERATE) return accelerate(u).kind == gravity_EnergyOrProblem_ok;
  return (call == FIND_BOUND ? find_bound(u) : take_census(u)).kind == gravity_NothingOrProblem_ok;
}

static void *call_each(void *u) {
  for (Call call = ACCELERATE; call <= TAKE_CENSUS; call++) assert(succeeds(call, u));
  return NULL;
}

static bool same_outputs(const Universe *a, const Universe *b) {
  return SAME(a->accelerations, b->accelerations) && SAME(a->energies, b->energies) &&
         SAME(a->is_bound, b->is_bound) && SAME(a->remnants, b->remnants) &&
         SAME(a->memberships, b->memberships) && SAME(a->fates, b->fates);
}

static double length(double x, double y, double z) { return sqrt(x * x + y * y + z * z); }

// The relative error in a star's acceleration, against the sum over every other star.
static double error_of(const Universe *u, size_t star) {
  gravity_Vector here = u->stars[star].position, found = u->accelerations.data[star];
  double x = 0, y = 0, z = 0, softening = u->settings.softening;
  for (size_t i = 0; i < u->count; i++) {
    if (i == star) continue;
    gravity_Vector there = u->stars[i].position;
    double dx = there.x - here.x, dy = there.y - here.y, dz = there.z - here.z;
    double square = dx * dx + dy * dy + dz * dz + softening * softening;
    double strength = u->stars[i].mass / (square * sqrt(square));
    x += strength * dx, y += strength * dy, z += strength * dz;
  }
  return length(found.x - x, found.y - y, found.z - z) / length(x, y, z);
}

static double seconds(void) {
  struct timespec now;
  clock_gettime(CLOCK_MONOTONIC, &now);
  return now.tv_sec + now.tv_nsec * 1e-9;
}

// Makes a call that has to succeed, and prints how long it took.
static void time_call(Call call, Universe *u, const char *input) {
  static const char *const names[] = {"accelerate", "find_bound", "take_census"};
  double start = seconds();
  assert(succeeds(call, u));
  printf("%zu stars, %s: %s %.2f s\n", u->count, input, names[call], seconds() - start);
}

static void test_an_array_for_each_field(void) {
  double xs[] = {0, 2}, masses[] = {8, 1}, nothing = 0;
  gravity_StridedF64 zero = {{&nothing, 1}, 0};
  gravity_Stars stars = {2, {{{xs, 2}, 1}, zero, zero}, {zero, zero, zero}, {{masses, 2}, 1}};

  Universe u = universe_new(2);
  u.settings.softening = 0;
  gravity_EnergyOrProblem total = gravity_accelerate(&stars, &u.settings, u.bodies, u.pulls,
                                                     u.cubes, u.accelerations, u.energies);
  assert(total.kind == gravity_EnergyOrProblem_ok && fabs(total.ok.potential + 4) < 1e-14);
  assert(fabs(u.accelerations.data[0].x - 0.25) < 1e-14);
  assert(fabs(u.accelerations.data[1].x + 2) < 1e-14);
  universe_free(&u);
}

static void test_a_bad_star_is_named(void) {
  Universe u = galaxies(100);
  u.stars[42].position.y = NAN;
  gravity_EnergyOrProblem total = accelerate(&u);
  assert(total.kind == gravity_EnergyOrProblem_failed);
  assert(total.failed.kind == gravity_Problem_bad_star && total.failed.bad_star == 42);
  universe_free(&u);
}

static bool has_message(uint8_t kind, const char *expected) {
  gravity_Problem problem = {.kind = kind};
  gravity_Str message = gravity_Problem_message(&problem);
  return message.size == strlen(expected) && memcmp(message.data, expected, message.size) == 0;
}

static void test_each_failure_has_its_own_message(void) {
  assert(has_message(gravity_Problem_bad_settings, "a setting is outside its range"));
  assert(has_message(gravity_Problem_bad_layout,
                     "the count or a stride is negative, or an array is too short"));
  assert(has_message(gravity_Problem_bad_star,
                     "a star has a negative mass, or a number that isn't finite"));
  assert(has_message(gravity_Problem_unknown_galaxy,
                     "a star's home galaxy isn't an index into the remnants"));
  assert(has_message(gravity_Problem_out_of_scratch, "the scratch space ran out"));
  assert(has_message(gravity_Problem_infinite_result,
                     "two stars meet with no softening, or a result is too large for a double"));
}

static void test_a_thin_disk(double opening_angle, double max_mean_error) {
  enum { STARS = 100000, SPACING = 500 };
  Universe u = universe_new(STARS);
  u.settings.opening_angle = opening_angle;
  for (int i = 0; i < STARS; i++) {
    double radius = sqrt((i + 0.5) / STARS), angle = 2.4 * i;
    u.stars[i] = (Star){.position = {radius * cos(angle), radius * sin(angle), 0}, .mass = 1e-5};
  }

  assert(succeeds(ACCELERATE, &u));
  double mean_error = 0;
  for (int i = SPACING / 2; i < STARS; i += SPACING) {
    mean_error += error_of(&u, i) / (STARS / SPACING);
  }
  printf("a thin disk at an opening angle of %g: mean error %.1e\n", opening_angle, mean_error);
  assert(mean_error < max_mean_error);
  universe_free(&u);
}

static void test_running_out_of_cubes(bool is_pile) {
  Universe u = galaxies(5000), before = galaxies(5000);
  call_each(&u);
  call_each(&before);

  if (is_pile) pile_up(&u);
  u.settings.gravitational_constant = 0.1;  // Any answer that's written would now differ.
  u.cubes.size = 100;
  u.cubes.data[100].first = -12345;

  gravity_EnergyOrProblem total = accelerate(&u);
  assert(total.kind == gravity_EnergyOrProblem_failed);
  assert(total.failed.kind == gravity_Problem_out_of_scratch);
  gravity_NothingOrProblem outcome = find_bound(&u);
  assert(outcome.kind == gravity_NothingOrProblem_failed);
  assert(outcome.failed.kind == gravity_Problem_out_of_scratch);
  outcome = take_census(&u);
  assert(outcome.kind == gravity_NothingOrProblem_failed);
  assert(outcome.failed.kind == gravity_Problem_out_of_scratch);

  assert(same_outputs(&u, &before) && u.cubes.data[100].first == -12345);
  universe_free(&u);
  universe_free(&before);
}

static void test_threads_and_dirty_scratch_change_nothing(void arrange(Universe *)) {
  Universe alone = galaxies(20001);
  arrange(&alone);
  gravity_limit_threads(1);
  call_each(&alone);
  gravity_limit_threads(0);

  // The library has to work on a thread with a small stack.
  pthread_attr_t small_stack;
  size_t stack_size = PTHREAD_STACK_MIN > 80 * 1024 ? PTHREAD_STACK_MIN : 80 * 1024;
  assert(pthread_attr_init(&small_stack) == 0);
  assert(pthread_attr_setstacksize(&small_stack, stack_size) == 0);

  Universe others[3];
  pthread_t callers[3];
  for (int i = 0; i < 3; i++) {
    others[i] = galaxies(alone.count);
    arrange(&others[i]);
    SCRIBBLE(others[i].bodies), SCRIBBLE(others[i].pulls), SCRIBBLE(others[i].cubes);
    SCRIBBLE(others[i].holders), SCRIBBLE(others[i].profiles);
    SCRIBBLE(others[i].memberships), SCRIBBLE(others[i].fates);
    assert(pthread_create(&callers[i], &small_stack, call_each, &others[i]) == 0);
  }
  for (int i = 0; i < 3; i++) {
    assert(pthread_join(callers[i], NULL) == 0 && same_outputs(&alone, &others[i]));
    universe_free(&others[i]);
  }
  pthread_attr_destroy(&small_stack);
  universe_free(&alone);
}

// Checks each bound star by a direct sum over the others, and returns how many it checked.
static size_t check_bound_stars(const Universe *u) {
  size_t checked = 0;
  for (size_t star = 0; star < u->count; star++) {
    if (!u->is_bound.data[star]) continue;

    Star own = u->stars[star];
    gravity_Vector momentum = {0, 0, 0};
    double mass = own.mass, depth = 0, softening = u->settings.softening;
    for (size_t i = 0; i < u->count; i++) {
      Star other = u->stars[i];
      if (i == star || !u->is_bound.data[i] || other.home != own.home) continue;

      gravity_Vector offset = other.position;
      advance(&offset, own.position, -1);
      double distance = length(offset.x, offset.y, offset.z);
      depth += other.mass / sqrt(distance * distance + softening * softening);
      mass += other.mass;
      advance(&other.velocity, own.velocity, -1);
      advance(&momentum, other.velocity, other.mass);
    }

    double speed = length(momentum.x, momentum.y, momentum.z) / mass;
    assert(speed * speed / 2 <= u->settings.gravitational_constant * depth * (1 + 1e-11));
    checked++;
  }
  return checked;
}

// Galaxies of up to four parts, some too hot to hold much, at softenings from 1e-4 to 3.
static void test_bound_stars_hold_each_other(void) {
  size_t checked = 0, count = 0;
  for (int draw = 0; draw < 48; draw++) {
    Universe u = galaxies(600 + 150 * draw);
    srand48(draw);
    u.settings = (gravity_Settings){.gravitational_constant = 0.3 + 0.7 * drand48(),
                                    .softening = pow(10, 0.5 - 4.5 * drand48()),
                                    .opening_angle = 0};
    if (draw % 4 == 3) scatter_lost_stars(&u);
    assert(succeeds(FIND_BOUND, &u));
    checked += check_bound_stars(&u), count += u.count;
    universe_free(&u);
  }
  assert(checked > count / 4 && checked < count * 3 / 4);
}

// One star in four is a tracer a billionth above its escape speed, in a galaxy with nearly as many
// parts as the shortcut allows. The first round of stripping has `accelerate`'s tree.
static void test_no_star_that_barely_escapes_is_bound(double softening) {
  Universe u = galaxies(200000);
  u.settings.softening = softening;
  for (size_t i = 0; i < u.count; i++) {
    u.stars[i].home = 0;
    u.stars[i].velocity = (gravity_Vector){0, 0, 0};
    if (i % 8 < 2) u.stars[i].mass = 0;
  }

  assert(succeeds(ACCELERATE, &u));
  for (size_t i = 0; i < u.count; i++) {
    double speed = (1 + 1e-9) * sqrt(-2 * u.energies.data[i].potential);
    if (u.stars[i].mass == 0) u.stars[i].velocity = around(u.stars[i].velocity, speed);
  }

  assert(succeeds(FIND_BOUND, &u));
  for (size_t i = 0; i < u.count; i++) assert(u.is_bound.data[i] == (u.stars[i].mass > 0));
  universe_free(&u);
}

static void test_a_million_stars(void) {
  Universe u = galaxies(1000000);
  u.cubes.size = u.count / 2;

  time_call(ACCELERATE, &u, "two whole galaxies");
  time_call(FIND_BOUND, &u, "two whole galaxies");

  double mean_error = 0;
  for (size_t i = 0; i < 100; i++) mean_error += error_of(&u, i * 9999) / 100;
  printf("two whole galaxies: mean error %.1e\n", mean_error);
  assert(mean_error < 2e-3);
  assert(u.remnants.data[0].star_count > 499000 && u.remnants.data[1].star_count > 499000);
  universe_free(&u);
}

static void test_a_core_among_a_million_stars(void) {
  Universe u = galaxies(1000000);
  scatter_lost_stars(&u);
  u.cubes.size = u.count / 2;

  time_call(FIND_BOUND, &u, "a core among lost stars");

  assert(u.remnants.data[0].star_count > 499000 && u.remnants.data[1].star_count > 49900);
  for (size_t i = 0; i < u.count; i++) assert(!(is_lost(i) && u.is_bound.data[i]));
  universe_free(&u);
}

static void test_two_galaxies_under_one_number(size_t count, double pace) {
  Universe u = galaxies(count);
  make_one_galaxy(&u, pace);
  u.cubes.size = u.count / 2;

  time_call(FIND_BOUND, &u, pace < 1 ? "a bound companion" : "two parting galaxies");

  size_t held[GALAXIES] = {0};
  for (size_t i = 0; i < u.count; i++) held[i % GALAXIES] += u.is_bound.data[i];
  assert(!u.is_bound.data[0] && held[0] > 0.499 * count);
  assert(pace < 1 ? held[1] > 0.49 * count : held[1] < 0.01 * count);
  universe_free(&u);
}

static void test_a_million_stars_at_one_position(void) {
  Universe u = galaxies(1000000);
  pile_up(&u);

  time_call(ACCELERATE, &u, "all at one position");

  // The lightest star adds 1e-5 to a potential, so one too many or too few would show.
  for (size_t i = 0; i < u.count; i++) {
    gravity_Vector pull = u.accelerations.data[i];
    double potential = -(1.25 - u.stars[i].mass) / u.settings.softening;
    assert(length(pull.x, pull.y, pull.z) == 0);
    assert(fabs(u.energies.data[i].potential - potential) < 1e-8);
  }
  universe_free(&u);
}

// Whether a star is in a survivor's remnant, or was captured within five radii of its center.
static bool is_pulling(const Universe *u, size_t star, int64_t galaxy) {
  gravity_Fate fate = u->fates.data[galaxy];
  gravity_Vector offset = u->stars[star].position;
  advance(&offset, fate.center, -1);
  return u->memberships.data[star].holder == galaxy &&
         ((u->is_bound.data[star] && u->stars[star].home == galaxy) ||
          length(offset.x, offset.y, offset.z) <= 5 * fate.radius);
}

// A star's energy toward a survivor, by a direct sum.
static double energy_toward(const Universe *u, size_t star, int64_t galaxy) {
  gravity_Vector here = u->stars[star].position, motion = u->stars[star].velocity;
  advance(&motion, u->fates.data[galaxy].velocity, -1);
  double energy = pow(length(motion.x, motion.y, motion.z), 2) / 2;
  for (size_t i = 0; i < u->count; i++) {
    if (i == star || !is_pulling(u, i, galaxy)) continue;
    gravity_Vector there = u->stars[i].position;
    double distance = length(there.x - here.x, there.y - here.y, there.z - here.z);
    energy -= u->stars[i].mass / hypot(distance, u->settings.softening);
  }
  return energy;
}

static void test_a_million_stars_in_two_merged_galaxies(void) {
  Universe u = universe_new(1000000);
  merge_galaxies(&u);
  u.cubes.size = u.count / 2;

  time_call(TAKE_CENSUS, &u, "two merged galaxies");

  int host = u.fates.data[1].status == gravity_survives;
  gravity_Fate fate = u.fates.data[host], other = u.fates.data[1 - host];
  assert(fate.status == gravity_survives && 1.25 < fate.radius && fate.radius < 1.35);
  assert(other.status == gravity_merged && other.merged_into == host && other.held.mass == 0);
  assert(fate.held.star_count > 999000 && fabs(fate.held.foreign_mass - 0.5) < 1e-3);

  assert(succeeds(FIND_BOUND, &u));
  int64_t held = 0;
  for (size_t i = 0; i < u.count; i++) {
    gravity_Membership own = u.memberships.data[i];
    assert(own.holder == (own.energy <= 0 ? host : gravity_no_galaxy));
    held += own.holder == host;
    if (i % 9999 == 0) assert(fabs(own.energy - energy_toward(&u, i, host)) < 5e-4);
  }
  assert(held == fate.held.star_count);
  universe_free(&u);
}

static void test_nuclei_among_a_million_stars(void) {
  Universe u = universe_new(1000000);
  kick_a_nucleus(&u);
  u.cubes.size = u.count / 2;

  time_call(TAKE_CENSUS, &u, "merged galaxies with nuclei");

  gravity_Fate fate = u.fates.data[0], other = u.fates.data[1];
  assert(fate.status == gravity_survives && fate.center_star == 0 && fate.held.star_count > 999000);
  assert(fate.center.x == -2 && fate.center.y == -0.4 && fate.center.z == 0);
  assert(other.status == gravity_merged && other.center_star == gravity_no_star);
  assert(u.memberships.data[0].holder == 0 && u.memberships.data[1].holder == gravity_no_galaxy);
  universe_free(&u);
}

static void test_a_pair_of_nuclei_among_a_million_stars(void) {
  Universe u = universe_new(1000000);
  pair_the_nuclei(&u);

  time_call(TAKE_CENSUS, &u, "merged galaxies with a pair of nuclei");

  int host = u.fates.data[1].status == gravity_survives;
  assert(u.fates.data[1 - host].merged_into == host && u.fates.data[host].center_star >= GALAXIES);
  assert(u.memberships.data[0].holder == host && u.memberships.data[1].holder == host);
  assert(u.fates.data[host].held.star_count > 999000);
  universe_free(&u);
}

// Inside one galaxy are 100,000 of one star each, in tight pairs. Half of those are too fast.
static void test_many_pairs_of_nuclei(void) {
  enum { LONE = 100000 };
  static int64_t nuclei[1 + LONE] = {gravity_no_star};
  Universe u = universe_new(2 * LONE);
  merge_galaxies(&u);
  u.settings.softening = 0;
  u.nuclei = (gravity_IntSlice){nuclei, 1 + LONE};
  free(u.profiles.data), free(u.fates.data);
  u.profiles = (gravity_MutableProfileSlice)ARRAY(gravity_Profile, 1 + LONE);
  u.fates = (gravity_MutableFateSlice)ARRAY(gravity_Fate, 1 + LONE);

  gravity_Vector place;
  for (int i = 0; i < LONE; i++) {
    if (i % 2 == 0) place = around((gravity_Vector){-2, -0.4, 0}, 2 * drand48());
    place.y += 1e-9;
    u.stars[i] = (Star){place, {0.22, i % 4 < 2 ? 0 : 3, i % 2 ? 5 : -5}, 5e-8, 1 + i};
    u.stars[LONE + i].mass *= 2, u.stars[LONE + i].home = 0;
    nuclei[1 + i] = i;
  }

  time_call(TAKE_CENSUS, &u, "half of them nuclei in pairs");

  for (int i = 0; i < LONE; i++) {
    assert(u.memberships.data[i].holder == (i % 4 < 2 ? 0 : gravity_no_galaxy));
  }
  universe_free(&u);
}

// Usage: tests [STARS]. That many stars go through the slowest test.
int main(int argc, char **argv) {
  size_t count = argc > 1 ? strtoul(argv[1], NULL, 10) : 100000;
  test_two_galaxies_under_one_number(count, 0.5);
  test_two_galaxies_under_one_number(count, 2);
  test_an_array_for_each_field();
  test_a_bad_star_is_named();
  test_each_failure_has_its_own_message();
  test_a_thin_disk(0.3, 0.006);
  test_a_thin_disk(0.5, 0.015);
  test_a_thin_disk(0.7, 0.03);
  test_running_out_of_cubes(false);
  test_running_out_of_cubes(true);
  test_threads_and_dirty_scratch_change_nothing(leave_whole);
  test_threads_and_dirty_scratch_change_nothing(scatter_lost_stars);
  test_threads_and_dirty_scratch_change_nothing(part_galaxies);
  test_threads_and_dirty_scratch_change_nothing(merge_galaxies);
  test_threads_and_dirty_scratch_change_nothing(kick_a_nucleus);
  test_threads_and_dirty_scratch_change_nothing(pair_the_nuclei);
  test_bound_stars_hold_each_other();
  test_no_star_that_barely_escapes_is_bound(1e-4);
  test_no_star_that_barely_escapes_is_bound(0.05);
  test_no_star_that_barely_escapes_is_bound(3);
  test_a_million_stars();
  test_a_core_among_a_million_stars();
  test_a_million_stars_at_one_position();
  test_a_million_stars_in_two_merged_galaxies();
  test_nuclei_among_a_million_stars();
  test_a_pair_of_nuclei_among_a_million_stars();
  test_many_pairs_of_nuclei();
}
