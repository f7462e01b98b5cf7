// Turns the diaries into a stereo WAV file, with the toys spread from left to right.
import math { tau }
import ./diary { Diary, SungNote }
import ./pitch { Pitch }
import ./plan { Ms }

const samples_per_ms = 32
const sample_rate = 1000 * samples_per_ms
const bytes_per_ms = 4 * samples_per_ms

// Each second is mixed by itself, so a batch can use every core.
const block_ms = 1000
const batch_ms = 32 * block_ms

const attack_ms = 25
const release_ms = 60
const vibrato_depth = 0.005
const loudest = 32_000.0

const wave_bits = 12
const wave_size = 1 << wave_bits

// One cycle of a note, whose peak is 1.
type Wave = [F32; wave_size]

// Toys take turns through these vowels, so that neighbors sound different.
table Vowel | first_formant: F64 | second_formant: F64 {
  ah        | 750.0              | 1200.0
  oo        | 350.0              | 750.0
  eh        | 530.0              | 1850.0
  oh        | 480.0              | 850.0
  ee        | 320.0              | 2300.0
}

type Singer { notes: [SungNote], waves: Map<Pitch, Wave>, vibrato_hz: F64, left: F32, right: F32 }

pub type Sound { singers: List<Singer>, end: Ms }

// This can take seconds, whereas `write` is never long between one piece and the next.
pub fn Sound.new(diaries: [Diary], end: Ms) -> Sound { Sound { singers: seat(diaries), end } }

pub fn Sound.write<E>(self, add: fn([u8]) fails E) {
  add(header(@end))
  var batch = List.filled(min(@end, batch_ms) * bytes_per_ms, u8(0))
  for start in 0..@end by batch_ms {
    batch.truncate((@end - start) * bytes_per_ms)
    batch.parallel_chunks(block_ms * bytes_per_ms, (offset, edit block) => {
      mix(@singers, start + offset / bytes_per_ms, edit block)
    })

    add(batch)
  }
}

fn header(end: Ms) -> List<u8> {
  claim never panics

  var bytes = copy "RIFF".bytes
  bytes.put_le32(u32(36 + end * bytes_per_ms))
  bytes.extend("WAVEfmt ")
  bytes.put_le32(16)
  bytes.put_le16(1)  // PCM
  bytes.put_le16(2)  // channels
  bytes.put_le32(sample_rate)
  bytes.put_le32(1000 * bytes_per_ms)
  bytes.put_le16(4)   // bytes in a pair of samples
  bytes.put_le16(16)  // bits in a sample
  bytes.extend("data")
  bytes.put_le32(u32(end * bytes_per_ms))
  bytes
}

// The shares of each channel add up to `loudest`, so the mix can't clip.
fn seat(diaries: [Diary]) -> List<Singer> {
  count = F64(diaries.size)
  List.filled_by(diaries.size, place => {
    pan = 0.9 * (F64(2 * place + 1) / count - 1.0)
    vowel = Vowel.all[place % Vowel.all.size]
    var waves = Map<Pitch, Wave>()
    for note in diaries[place].notes {
      if not waves.has(note.pitch) { waves[note.pitch] = wave(vowel, hertz(note.pitch)) }
    }

    Singer {
      notes: diaries[place].notes,
      waves,
      vibrato_hz: 5.0 + 0.2 * F64(place % 7),
      left: F32(loudest * (1.0 - pan) / count),
      right: F32(loudest * (1.0 + pan) / count),
    }
  })
}

fn hertz(pitch: Pitch) -> F64 { 440.0 * F64(2.0).pow((F64(pitch) - 69.0) / 12.0) }

// Adds up a note's harmonics, and strengthens those near the vowel's formants.
fn wave(vowel: Vowel, hz: F64) -> Wave {
  var cycle = [0.0; wave_size]
  for harmonic in 1..=24 {
    at = hz * F64(harmonic)
    if harmonic > 1 and at > 6000.0 { break }
    lift = 0.35 + resonance(at, vowel.first_formant) + 0.8 * resonance(at, vowel.second_formant)
    strength = (if harmonic == 1 { 1.0 } else { lift }) / F64(harmonic).pow(1.3)
    for i, edit level in cycle {
      level += strength * (tau * F64(harmonic * i) / F64(wave_size)).sin()
    }
  }

  var peak = 0.0
  for level in cycle { peak = max(peak, level.abs()) }
  var scaled = [F32(0); wave_size]
  for i, level in cycle { scaled[i] = F32(level / peak) }
  scaled
}

fn resonance(hz: F64, formant: F64) -> F64 { 1.0 / (1.0 + ((hz - formant) / 130.0).powi(2)) }

// Fills a block of the file, which begins at this time.
fn mix(singers: [Singer], start: Int, edit block: [u8]) {
  end = start + block.size / bytes_per_ms
  var levels = List.filled(block.size / 2, F32(0))
  for singer in singers {
    first = singer.notes.partition_point(note => note.span.to <= start)
    for note in singer.notes[first..] {
      if note.span.from >= end { break }
      singer.sing(note, start, edit levels)
    }
  }

  for i, level in levels {
    sample = level.to_int(-32_768, 32_767) else panic("the mix can't clip")
    block.store_le16(2 * i, u16.wrap(sample))
  }
}

// Adds the part of a note that falls in a block. Its phase and loudness are worked out afresh for
// each millisecond, so it doesn't matter where blocks begin.
fn Singer.sing(self, note: SungNote, start: Int, edit levels: [F32]) {
  cycle = @waves.get(note.pitch) else panic("each note has a wave")
  length = note.span.to - note.span.from
  first = max(start - note.span.from, 0)
  last = min(start + levels.size / (2 * samples_per_ms) - note.span.from, length)
  hz = hertz(note.pitch)

  var phase = @phase_at(hz, first), gain = envelope(first, length)
  for ms in first..last {
    next_phase = @phase_at(hz, ms + 1)
    next_gain = envelope(ms + 1, length)
    step = (next_phase - phase) / samples_per_ms
    ramp = (next_gain - gain) / F32(samples_per_ms)
    at = (note.span.from + ms - start) * 2 * samples_per_ms
    edit out = levels[at..at + 2 * samples_per_ms]
    for i in 0..samples_per_ms {
      level = cycle[u32.wrap(phase + i * step) >> (32 - wave_bits)] * (gain + F32(i) * ramp)
      out[2 * i] += level * @left
      out[2 * i + 1] += level * @right
    }

    (phase, gain) = (next_phase, next_gain)
  }
}

// Returns the cycles that have passed this far into a note, with 32 bits after the point.
fn Singer.phase_at(self, hz: F64, ms: Int) -> Int {
  seconds = F64(ms) / 1000.0
  wobble = vibrato_depth * (1.0 - (tau * @vibrato_hz * seconds).cos()) / (tau * @vibrato_hz)
  (hz * (seconds + wobble) * F64(1 << 32)).to_int()
    else panic("a note lasts about a minute at most")
}

// A note swells, eases off and fades within its own time, so a repeated note is heard twice.
fn envelope(ms: Int, length: Int) -> F32 {
  rise = F32(ms) / F32(attack_ms)
  fall = F32(length - ms) / F32(release_ms)
  sustain = 0.7 + 0.3 * 300.0 / F32(300 + ms)
  min(min(rise, fall), 1.0) * sustain
}
