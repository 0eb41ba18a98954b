// Finds the jumps of a long slide. It bends the fitted curve, and what's left then looks so noisy
// that the slide itself passes for noise. So it's sought against a curve that was fitted without
// it.
import ./enu { Enu }
import ./jumps
import ./noise
import ./series { Day, Sample, Segment }
import ./trajectory

// A drift is the change from the mean of one block of this many days to the next block's.
const block_days = 16

// With fewer, which is about 16 months, noise alone would sometimes look like a slide.
const min_drifts = 30

// The curve is taken to be bent if drifts are this many times what noise accounts for.
const bent_ratio = 1.3

// A drift within this many standard deviations of the usual one is always calm.
const calm_in_sigmas = 4.0

// This is a second search of the record, so it takes a clearer jump than the first.
const clear_in_sigmas = 8.0

// A creep's curve can't be fitted without its first days, so these count as calm however fast it
// is.
const fast_creep_days = 60

const max_fits = 8

// `bent` is what their own fit leaves of `segments`, and shows no jump. Returns the first day after
// each jump that it hides.
pub fn hidden_jumps(segments: [Segment], bent: [Segment], creep_days: [Day]) -> List<Day> {
  // A bent curve is smooth, so it hardly shows in these. Noise gives them three times the variance.
  drifts = drifts_of(bent)
  changes = drifts.flat_map(own => enu.changes(own))
  if changes.size < min_drifts { return [] }
  least = 2.0 * noise.least_variance / F64(block_days)
  sigma = enu.robust_sigma(changes).each(it => max(it * it / 3.0, least).sqrt())
  spread = spread_of(drifts)
  if spread.is_within(sigma.times(bent_ratio)) { return [] }

  // The calm parts' curve is believed only if it suits the whole record better.
  flat = without_calm_curve(segments, sigma, creep_days)
  left = spread_of(drifts_of(flat)).pair(sigma, (a, b) => max(a, b))
  if spread.is_within(left.times(bent_ratio)) { return [] }
  if jumps.clearest(flat, clear_in_sigmas) is none { [] } else { jumps.all(flat) }
}

fn spread_of(drifts: [List<Enu>]) -> Enu { enu.robust_sigma(drifts.flat_map(own => own)) }

// Takes off the curve that fits the calm parts. Which those are depends on the curve in turn, so it
// starts with none.
fn without_calm_curve(segments: [Segment], sigma: Enu, creep_days: [Day]) -> List<Segment> {
  var flat = copy segments, fitted = List<Segment>()
  for _ in 0..max_fits {
    calm = calm_parts(segments, drifts_of(flat), sigma, creep_days)
    if calm == fitted { break }
    flat = trajectory.fit(calm, creep_days).flatten(segments)
    fitted = calm
  }

  flat
}

// A calm part is a row of blocks that calm drifts join. The half of the drifts that are nearest the
// usual drift are calm, however far off they are.
fn calm_parts(
  segments: [Segment],
  drifts: [List<Enu>],
  sigma: Enu,
  creep_days: [Day],
) -> List<Segment> {
  usual = enu.median(drifts.flat_map(own => own))
  scores =
    drifts.map(own => own.map(it => it.minus(usual).pair(sigma, (mm, unit) => mm / unit).largest()))
  rising = scores.flat_map(own => own).sorted_by(it => it)
  limit = max(rising[rising.size / 2], calm_in_sigmas)
  var parts = List<Segment>()
  for k, segment in segments {
    blocks = blocks_of(segment)
    var was_calm = false
    for b, score in scores[k] {
      is_calm =
        score <= limit or creep_days.any(day => 0 <= blocks[b][0].day - day <= fast_creep_days)
      if is_calm and not was_calm { parts.push(copy blocks[b]) }
      if is_calm { parts[parts.size - 1].extend(blocks[b + 1]) }
      was_calm = is_calm
    }
  }

  parts
}

// Returns each segment's own.
fn drifts_of(flat: [Segment]) -> List<List<Enu>> {
  flat.map(segment => {
    enu.changes(blocks_of(segment).map(block => enu.mean(block.map(it => it.position))))
  })
}

fn blocks_of(segment: Segment) -> List<[Sample]> {
  segment.chunks_by(it => it.day.floor_div(block_days))
}
