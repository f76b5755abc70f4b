// Finds the words that one take says more softly than the other, and brings them up to its level.
//
// Such a word is lower by about the same number of decibels in every band, as another word isn't.

import math
import ./features { Range }
import ./measured { Measured }
import ./ranks { median }
import ./spectrum { Spectrum, band_count }
import ./stretches { Stretch }
import ./takes { Both, both }
import ./warping { Pair }

// A word is taken to be as loud in both takes, or this many decibels softer in one.
const softer_db = 11.0
const levels = [0.0, -softer_db, softer_db]

// It's then brought up by as much as it really lacks, up to this. A word that's said 12 dB softer
// may lack more, since no two readings are stressed alike.
const most_lift_db = 15.0

// It's brought up for this many frames to each side, where its consonants may be too soft to
// compare.
const consonant_reach = 12

// It lasts this many frames in both takes, and at most this many times as long in one.
const least_word_frames = 6
const most_stretch = 5

// A frame's level is compared if it has this share of the take's peak, in both takes. It's judged
// by the bands that have `least_band_share` of its strongest.
const least_frame_share = 0.0001
const least_band_share = 0.001

// No band misses a level by more than this many decibels, so that two different sounds are as far
// from one level as from another.
const most_miss_db = 7.0

// What it costs for the level to change, in decibels of miss over one frame.
const change_cost = 12.0

// Flattening takes away this share of the decibels that a frame is below the peak. It leaves alone
// what has much less than `faintest_flattened` of the peak's power, which is mostly noise.
const flattening = 0.8
const faintest_flattened = 0.0002

// Returns the take with all its sounds at nearly one level. Warping would pair a soft word with the
// other take's softest sounds, so levels can only be compared along a path through flattened takes.
pub fn flattened(spectra: [Spectrum], range: Range) -> List<Spectrum> {
  spectra.map(spectrum => {
    power = math.sum(range.above_noise(spectrum)) + range.unheard_hum(spectrum)
    share = power / range.peak_power()
    gain = share / (share + faintest_flattened).pow(1.0 + flattening)
    amplified(spectrum, max(gain, 1.0), range)
  })
}

// The take's noise is left as it is.
fn amplified(spectrum: Spectrum, gain: F64, range: Range) -> Spectrum {
  var louder = spectrum
  for band, excess in range.above_noise(spectrum) { louder[band] += (gain - 1.0) * excess }
  louder
}

// Brings up each word that's softer in one take than in the other.
pub fn level(edit takes: Both<Measured>, ranges: Both<Range>, path: [Pair]) {
  balances = without_tone(path.filter_map(pair => balance_at(pair, takes, ranges)))
  usual_db = median(balances.map(balance => balance.db()))
  var from = 0
  for run in likeliest_levels(balances, usual_db).chunks_by(index => index) {
    word = balances[from..from + run.size]
    (before, after) = (balances.get(from - 1)?.pair, balances.get(from + run.size)?.pair)
    (first, last) = (word[0].pair, word[word.size - 1].pair)
    from += run.size
    if run[0] == 0 or not is_paired(first, last) { continue }

    db = median(word.map(balance => balance.db())) - usual_db
    lifted = both(which => {
      size = takes.of(which).spectra.size
      widened(first.of(which), last.of(which), before?.of(which), after?.of(which), size)
    })

    edit retake = takes.retake.spectra[lifted.retake.start..lifted.retake.end]
    edit original = takes.original.spectra[lifted.original.start..lifted.original.end]
    if db < 0.0 {
      lift(edit retake, ranges.retake, edit original, ranges.original, -db, -usual_db)
    } else {
      lift(edit original, ranges.original, edit retake, ranges.retake, db, usual_db)
    }
  }
}

// Whether both takes go through a word between two steps. If one mostly waits, it lacks the word.
fn is_paired(first: Pair, last: Pair) -> Bool {
  (retake, original) = (last.retake - first.retake, last.original - first.original)
  min(retake, original) >= least_word_frames
    and max(retake, original) <= most_stretch * min(retake, original)
}

// Returns the frames from `first` to `last`, along with their consonants. Those stop short of the
// frames `before` and `after`, which are at another level.
fn widened(first: Size, last: Size, before: Size?, after: Size?, size: Size) -> Stretch {
  start = max(first - consonant_reach, (before else -1) + 1)
  Stretch { start, end: max(start, min(last + 1 + consonant_reach, after else size)) }
}

// Brings up a `soft` word by `db`. What its take's noise hid stays lost, so that's hidden in the
// `loud` one too, whose take is `usual_db` louder elsewhere.
fn lift(
  edit soft: [Spectrum],
  soft_range: Range,
  edit loud: [Spectrum],
  loud_range: Range,
  db: F64,
  usual_db: F64,
) {
  gain = gain_of(min(db, most_lift_db))
  for edit spectrum in soft { spectrum = amplified(spectrum, gain, soft_range) }

  lost = (gain - 1.0) * gain_of(usual_db)
  for edit spectrum in loud {
    excess = loud_range.above_noise(spectrum)
    for band, edit power in spectrum {
      power -= min(lost * soft_range.noise_floor(band), excess[band])
    }
  }
}

fn gain_of(db: F64) -> F64 { F64(10).pow(db / 10.0) }

// How many decibels louder the retake is than the original at one step of the path, in each band
// that tells.
data Balance { pair: Pair, bands: List<Band> }
data Band { band: Size, db: F64 }

// Returns none if no band tells in both takes.
fn balance_at(pair: Pair, takes: Both<Measured>, ranges: Both<Range>) -> Balance? {
  (retake, original) = (takes.retake.spectra[pair.retake], takes.original.spectra[pair.original])
  in_retake = try telling_bands(retake, ranges.retake)
  in_original = try telling_bands(original, ranges.original)
  bands = List
    .filled_by(band_count, band => Size(band))
    .filter(band => in_retake[band] and in_original[band])
    .map(band => Band { band, db: 10.0 * (retake[band] / original[band]).log10() })
  if bands.is_empty() { none } else { Balance { pair, bands } }
}

fn Balance.db(self) -> F64 { median(@bands.map(band => band.db)) }

fn Balance.miss(self, db: F64) -> F64 {
  @bands.sum(band => min((band.db - db).abs(), most_miss_db)) / F64(@bands.size)
}

// Says which bands tell how loud a frame is, or returns none if it's too faint.
fn telling_bands(spectrum: Spectrum, range: Range) -> [Bool; band_count]? {
  excess = range.above_noise(spectrum)
  strongest = excess.max() else panic("there's a band")
  if strongest < least_frame_share * range.peak_power() { return none }

  var tells = [false; band_count]
  for band, power in excess { tells[band] = power > least_band_share * strongest }
  tells
}

// Takes out what each band gains or loses throughout, as it does by another microphone.
fn without_tone(take balances: List<Balance>) -> List<Balance> {
  var offsets = List.filled(band_count, List<F64>())
  for balance in balances {
    middle = balance.db()
    for Band { band, db } in balance.bands { offsets[band].push(db - middle) }
  }

  tone = offsets.map(band_offsets => median(band_offsets))
  for edit balance in balances {
    for edit band in balance.bands { band.db -= tone[band.band] }
  }

  balances
}

// Returns the index of a level for each balance, so that the misses and the changes cost the least.
fn likeliest_levels(balances: [Balance], usual_db: F64) -> List<Size> {
  // A word at either end of the line has only one change, and pays half for the other.
  end_costs = [0.0, change_cost / 2.0, change_cost / 2.0]
  var costs = copy end_costs, came_from = List<[Size; 3]>()
  for balance in balances {
    best = cheapest(costs)
    changed = costs[best] + change_cost
    var from: [Size; 3] = [0, 1, 2]
    for i, edit cost in costs {
      if changed < cost { (cost, from[i]) = (changed, best) }
      cost += balance.miss(usual_db + levels[i])
    }

    came_from.push(from)
  }

  for i, edit cost in costs { cost += end_costs[i] }
  var chosen = List.filled(balances.size, Size(0)), index = cheapest(costs)
  for at in reverse 0..balances.size {
    chosen[at] = index
    index = came_from[at][index]
  }

  chosen
}

fn cheapest(costs: [F64]) -> Size {
  costs.find_min_by(cost => cost) else panic("there's a level")
}
