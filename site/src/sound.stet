// A music box, made of oscillators.
import browser
import ./saves

// The pitch is a MIDI number, so middle C is 60. A note rings on after its beats are up.
data Note { pitch: Int, beats: Int = 1 }

pub type Cue =
  | wriggle
  | lift
  | pop
  | bump
  | pearl(count: Int)
  | snug
  | double_back
  | glimpse
  | skewer
  | ding
  | crumbs
  | crown
  | near_miss
  | triumph

// The refrain and the verse of "We Three Kings", which is a carol for the day of the cake.
const refrain =
  tune([(67, 2), (67, 1), (67, 2), (62, 1), (67, 2), (64, 1), (67, 2), (71, 1), (79, 3)])

const opening = tune([(71, 2), (69, 1), (67, 2), (64, 1), (66, 1), (67, 1), (66, 1), (64, 3)])
const rise = tune([(67, 2), (67, 1), (69, 2), (69, 1), (71, 2), (71, 1), (74, 1), (72, 1), (71, 1)])
const fall = tune([(69, 1), (71, 1), (69, 1), (67, 2), (66, 1), (64, 9)])
const verse = opening + opening + rise + fall

fn tune(notes: [(Int, Int)]) -> List<Note> { notes.map(((pitch, beats)) => Note { pitch, beats }) }

fn run_of(pitches: [Int]) -> List<Note> { pitches.map(pitch => Note { pitch }) }

table notes_for(cue: Cue) -> List<Note> {
  :wriggle      => run_of([52, 59])
  :lift         => run_of([64, 67, 71, 76])
  :pop          => run_of([88])
  :bump         => run_of([46, 43])
  :pearl(count) => run_of([77 + 2 * count, 84 + 2 * count])
  :snug         => run_of([67, 62, 59, 55])
  :double_back  => run_of([76, 71, 67, 64])
  :glimpse      => run_of([79, 83])
  :skewer       => run_of([76, 70, 76, 70, 76, 70])
  :ding         => run_of([91, 91])
  :crumbs       => run_of([55])
  :crown        => refrain
  :near_miss    => opening
  :triumph      => refrain + rise + refrain
}

// A browser allows sound only after a click or a key press, so this is made for the first note.
var audio: AudioContext? = none

// Every note goes through this, since a whole tune is handed to the browser as it begins.
var speaker: GainNode? = none

// This follows the setting, which another tab can change too. Later notes get a new speaker.
task unplug_speaker {
  run while not saves.is_sound_on

  if @speaker.take() is some(old_speaker) { old_speaker.disconnect() }
}

pub fn play(cue: Cue) {
  beat = if cue is :crown | :near_miss | :triumph { 0.14 } else { 0.06 }
  var delay = 0.0
  for note in notes_for(cue) {
    ring(note.pitch, delay, 0.12)
    delay += beat * F64(note.beats)
  }
}

// Plays quietly until the caller's task stops.
pub fn play_carol() {
  loop {
    for note in verse {
      ring(note.pitch, 0.0, 0.035)
      await sleep(380ms * note.beats)
    }
  }
}

fn ring(pitch: Int, delay: F64, loudness: F64) {
  if not saves.is_sound_on { return }
  if @audio is none and window.supports("AudioContext") { @audio = AudioContext() }
  context = @audio else return
  start = context.current_time + delay
  tone =
    OscillatorNode(context, frequency: 440.0 * (F64(pitch - 69) / 12.0).exp2(), type: :triangle)
  volume = GainNode(context, gain: 0.0)
  volume.gain.set_value_at_time(0.0, start)
  volume.gain.linear_ramp_to_value_at_time(loudness, start + 0.01)
  volume.gain.exponential_ramp_to_value_at_time(0.001, start + 0.8)
  tone.connect(volume)
  volume.connect(speaker_in(context))
  tone.start(start)
  tone.stop(start + 0.8)
}

fn speaker_in(context: AudioContext) -> GainNode {
  if @speaker is some(speaker) { return speaker }
  fresh = GainNode(context)
  fresh.connect(context.destination)
  @speaker = fresh
  fresh
}
