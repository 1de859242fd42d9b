// A stretch of sound, onto which voices are mixed one at a time.
import math { tau }

pub const sample_rate = 24_000
pub const nyquist = F64(sample_rate) / 2.0

pub type Tape { samples: List<F64> }

fn samples_in(ms: Int) -> Int { ms * sample_rate / 1000 }

pub fn Tape.new(duration_ms: Int) -> Tape {
  Tape { samples: List.filled(samples_in(duration_ms), 0.0) }
}

// Adds a voice, which gives its level for each time in seconds since it began. It fades in and out
// over a few milliseconds, so that it doesn't click.
pub fn Tape.mix(edit self, start_ms: Int, duration_ms: Int, voice: fn(F64) -> F64) {
  start = samples_in(start_ms)
  count = min(samples_in(duration_ms), @samples.size - start)
  for i in 0..count {
    fade = min(1.0, min(F64(i) / 40.0, F64(count - i) / 600.0))
    @samples[start + i] += fade * voice(F64(i) / F64(sample_rate))
  }
}

// Adds the sound's own echo, as if off the yard's fence.
pub fn Tape.echo(edit self, delay_ms: Int, strength: F64) {
  delay = samples_in(delay_ms)
  for i in delay..@samples.size { @samples[i] += strength * @samples[i - delay] }
}

pub fn Tape.finished(self) -> List<F32> { @samples.map(sample => F32(sample.clamp(-1.0, 1.0))) }

// The sound as a WAV file, with one channel of 16-bit samples.
pub fn wav(samples: [F32]) -> List<u8> {
  data_size = u32(samples.size * 2)
  var file = List<u8>()
  file.extend("RIFF")
  file.put_le32(36 + data_size)
  file.extend("WAVEfmt ")
  file.put_le32(16)  // The size of the format's description.
  file.put_le16(1)   // The samples aren't compressed.
  file.put_le16(1)   // The number of channels.
  file.put_le32(sample_rate)
  file.put_le32(sample_rate * 2)  // Bytes in a second.
  file.put_le16(2)                // Bytes in a sample.
  file.put_le16(16)               // Bits in a sample.
  file.extend("data")
  file.put_le32(data_size)
  for sample in samples {
    file.put_le16(u16.wrap((F64(sample) * 32_767.0).to_int_clamped(-32_767, 32_767)))
  }

  file
}

pub fn sine(hertz: F64, time: F64) -> F64 { (tau * hertz * time).sin() }

// Falls from 1 toward 0, by about two thirds in each `lifetime`.
pub fn decay(time: F64, lifetime: F64) -> F64 { (-time / lifetime).exp() }

// Hiss. A `brightness` of 1 is white, and one near 0 is a rumble.
pub type Noise { brightness: F64, state: Int = 1, level: F64 = 0.0 }

pub fn Noise.new(brightness: F64) -> Noise { Noise { brightness } }

pub fn Noise.next(edit self) -> F64 {
  @state = @state * 16_807 % 2_147_483_647
  @level += @brightness * (F64(@state) / 1_073_741_824.0 - 1.0 - @level)
  @level
}
