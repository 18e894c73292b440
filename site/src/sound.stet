// The wind and the water are filtered noise, and a line that snatches gives a low twang.
import browser
import icons { Icon }
import random
import ./model/harbor { Harbor }
import ./world

// Each change fades out by itself, so that a hidden or paused harbor falls silent.
const fade_after = 0.4

data Voice { filter: BiquadFilterNode, volume: GainNode }
data Speaker { context: AudioContext, wind: Voice, water: Voice }

// A browser allows sound only after a click, so this is made when the sound is first turned on.
var speaker: Speaker? = none
var is_on = false

pub view SoundButton() {
  <button
    class="ghost icon"
    aria-label="Sound"
    data-tip="Sound"
    aria-pressed={@is_on}
    on.click={toggle()}
  >
    <Icon name={if @is_on { icons.volume_2 } else { icons.volume_x }}/>
  </button>
}

fn toggle() {
  if @speaker is none and window.supports("AudioContext") {
    context = AudioContext()
    @speaker = Speaker {
      context,
      wind: Voice(context, :bandpass, 5.0),
      water: Voice(context, :lowpass, 0.5),
    }
  }

  @is_on = @speaker is not none and not @is_on
}

// Plays what has happened in the harbor's last `steps`. A short frame may have taken none.
pub fn play(steps: Int) {
  if not @is_on or world.current.is_paused { return }
  output = @speaker else return
  now = output.context.current_time
  (wind, rush) = (world.current.harbor.wind.abs(), rush_of_water(world.current.harbor))
  output.wind.set(0.9 * wind, 220.0 + wind * (420.0 + 70.0 * (now * 1.7).sin()), now)
  output.water.set(0.02 + 0.25 * rush, 300.0 + 700.0 * rush, now)
  for length in snatched_lengths(world.current.harbor, steps) {
    twang(output.context, 60.0 + 240.0 / length)
  }
}

// The length of each line that has just snatched.
fn snatched_lengths(harbor: Harbor, steps: Int) -> List<F64> {
  var lengths = List<F64>()
  for boat in harbor.boats {
    for line in boat.lines() {
      if line.steps_since_snatch is some(age) and age < steps { lengths.push(line.length) }
    }
  }

  lengths
}

// From 0 to 1, by the currents at the boats.
fn rush_of_water(harbor: Harbor) -> F64 {
  (harbor.boats.sum(boat => harbor.currents.speed_at(boat.place().x).abs()) / 8.0).tanh()
}

fn Voice.new(context: AudioContext, kind: BiquadFilterType, resonance: F64) -> Voice {
  source = AudioBufferSourceNode(context, buffer: noise(context), loop_value: true)
  filter = BiquadFilterNode(context, type: kind, q: resonance)
  volume = GainNode(context, gain: 0.0)
  source.connect(filter)
  filter.connect(volume)
  volume.connect(context.destination)
  source.start()
  Voice { filter, volume }
}

fn Voice.set(self, loudness: F64, pitch: F64, now: F64) {
  @filter.frequency.set_target_at_time(pitch, now, 0.1)
  @volume.gain.cancel_scheduled_values(now)
  @volume.gain.set_target_at_time(loudness, now, 0.1)
  @volume.gain.set_target_at_time(0.0, now + fade_after, 0.1)
}

fn noise(context: AudioContext) -> AudioBuffer {
  var generator = random.new(1)
  buffer = AudioBuffer(length: 150_000, sample_rate: context.sample_rate)
  samples = List.filled_by(buffer.length, _ => F32(2.0 * generator.float() - 1.0))
  buffer.copy_to_channel(Float32Array(samples), 0)
  buffer
}

fn twang(context: AudioContext, pitch: F64) {
  now = context.current_time
  tone = OscillatorNode(context, frequency: pitch, type: :triangle)
  volume = GainNode(context, gain: 0.22)
  tone.frequency.set_target_at_time(pitch * 0.7, now, 0.1)
  volume.gain.set_target_at_time(0.0, now, 0.07)
  tone.connect(volume)
  volume.connect(context.destination)
  tone.start(now)
  tone.stop(now + 0.5)
}
