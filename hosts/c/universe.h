// A simulator's stars, and how it hands them to the library. Each C program here shares this.
#ifndef UNIVERSE_H
#define UNIVERSE_H

#include <math.h>
#include <stdio.h>
#include <stdlib.h>

#include "gravity.h"

enum { GALAXIES = 2, LEAST_SIZE = 32 };

typedef struct {
  gravity_Vector position, velocity;
  double mass;
  int32_t home;
} Star;

typedef struct {
  size_t count;
  Star *stars;
  gravity_Settings settings;
  gravity_IntSlice nuclei;  // It's empty until some are named.

  // Scratch space, which is allocated once and lent to each call.
  gravity_MutableBodySlice bodies;
  gravity_MutablePullSlice pulls;
  gravity_MutableCubeSlice cubes;
  gravity_MutableI32Slice holders;
  gravity_MutableProfileSlice profiles;

  // Outputs.
  gravity_MutableVectorSlice accelerations;
  gravity_MutableEnergySlice energies;
  gravity_MutableBoolSlice is_bound;
  gravity_MutableRemnantSlice remnants;
  gravity_MutableMembershipSlice memberships;
  gravity_MutableFateSlice fates;
} Universe;

static inline void *allocate(size_t count, size_t size) {
  void *memory = calloc(count, size);
  if (count > 0 && !memory) {
    fputs("out of memory\n", stderr);
    exit(1);
  }
  return memory;
}

#define ARRAY(type, count) {allocate(count, sizeof(type)), count}

static inline Universe universe_new(size_t count) {
  return (Universe){
      .count = count,
      .stars = allocate(count, sizeof(Star)),
      .settings = {.gravitational_constant = 1, .softening = 0.05, .opening_angle = 0.5},
      .bodies = ARRAY(gravity_Body, count),
      .pulls = ARRAY(gravity_Pull, count),
      .cubes = ARRAY(gravity_Cube, gravity_max_cubes_per_star * count),
      .holders = ARRAY(int32_t, count),
      .profiles = ARRAY(gravity_Profile, GALAXIES),
      .accelerations = ARRAY(gravity_Vector, count),
      .energies = ARRAY(gravity_Energy, count),
      .is_bound = ARRAY(bool, count),
      .remnants = ARRAY(gravity_Remnant, GALAXIES),
      .memberships = ARRAY(gravity_Membership, count),
      .fates = ARRAY(gravity_Fate, GALAXIES),
  };
}

static inline void universe_free(Universe *u) {
  void *arrays[] = {u->stars,         u->bodies.data,   u->pulls.data,    u->cubes.data,
                    u->energies.data, u->is_bound.data, u->remnants.data, u->accelerations.data,
                    u->holders.data,  u->profiles.data, u->fates.data,    u->memberships.data};
  for (size_t i = 0; i < sizeof arrays / sizeof *arrays; i++) free(arrays[i]);
}

// One field of every star: the numbers from the first star's to the last's, and their stride.
#define STRIDE(u, field) (sizeof(Star) / sizeof (u)->stars->field)
#define SPAN(u, field) ((u)->count ? ((u)->count - 1) * STRIDE(u, field) + 1 : 0)
#define FIELD(u, field) {{&(u)->stars->field, SPAN(u, field)}, STRIDE(u, field)}

static inline gravity_Stars describe_stars(const Universe *u) {
  return (gravity_Stars){
      .count = u->count,
      .positions = {FIELD(u, position.x), FIELD(u, position.y), FIELD(u, position.z)},
      .velocities = {FIELD(u, velocity.x), FIELD(u, velocity.y), FIELD(u, velocity.z)},
      .masses = FIELD(u, mass),
  };
}

static inline gravity_EnergyOrProblem accelerate(Universe *u) {
  gravity_Stars stars = describe_stars(u);
  return gravity_accelerate(&stars, &u->settings, u->bodies, u->pulls, u->cubes, u->accelerations,
                            u->energies);
}

static inline gravity_NothingOrProblem find_bound(Universe *u) {
  gravity_Stars stars = describe_stars(u);
  gravity_StridedI32 homes = FIELD(u, home);
  return gravity_find_bound(&stars, &homes, &u->settings, u->bodies, u->pulls, u->cubes,
                            u->is_bound, u->remnants);
}

static inline gravity_NothingOrProblem take_census(Universe *u) {
  gravity_Stars stars = describe_stars(u);
  gravity_StridedI32 homes = FIELD(u, home);
  return gravity_take_census(&stars, &homes, u->nuclei, &u->settings, LEAST_SIZE, u->bodies,
                             u->pulls, u->cubes, u->holders, u->profiles, u->memberships, u->fates);
}

static inline void advance(gravity_Vector *value, gravity_Vector rate, double time) {
  value->x += rate.x * time;
  value->y += rate.y * time;
  value->z += rate.z * time;
}

// Returns a point at this distance from the center, in a random direction.
static inline gravity_Vector around(gravity_Vector center, double distance) {
  double z = 2 * drand48() - 1, angle = 2 * M_PI * drand48(), flat = distance * sqrt(1 - z * z);
  return (gravity_Vector){center.x + flat * cos(angle), center.y + flat * sin(angle),
                          center.z + distance * z};
}

// Sets two Plummer spheres of radius 1, with masses 1 and 0.25, on course for a close pass.
static inline void place_galaxies(Universe *u) {
  const Star galaxies[GALAXIES] = {
      {.position = {-2, -0.4, 0}, .velocity = {0.22, 0, 0}, .mass = 1},
      {.position = {8, 1.6, 0}, .velocity = {-0.88, 0, 0}, .mass = 0.25},
  };

  srand48(1);
  for (size_t i = 0; i < u->count; i++) {
    int32_t home = i % GALAXIES;
    Star galaxy = galaxies[home];
    size_t members = (u->count + GALAXIES - 1 - home) / GALAXIES;

    // This follows Aarseth, Henon and Wielen (1974). q is a fraction of the escape speed.
    double radius = 1 / sqrt(pow(0.999 * drand48(), -2.0 / 3) - 1), q;
    do q = drand48();
    while (0.1 * drand48() > q * q * pow(1 - q * q, 3.5));
    double speed = q * sqrt(2 * galaxy.mass / hypot(radius, 1));

    u->stars[i] = (Star){around(galaxy.position, radius), around(galaxy.velocity, speed),
                         galaxy.mass / members, home};
  }
}

#endif
