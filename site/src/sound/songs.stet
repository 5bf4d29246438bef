// The three old rounds that the choir is learning.
import ../rules/evenings { Evening }

// A motor hums at twice the mains' frequency, which is a low G. The piano was tuned to that.
pub const hum_hertz = 100.0

// Each round is sung at a pace that brings every part to the end of a line at eight o'clock.
pub const seconds_long = 180.0

// By this time, every part of every round has come in.
pub const all_singing_seconds = 72.0

pub type Vowel = a | e | i | o | u

// The pitch is in semitones above the hum, and the times are in eighth notes.
data Note { pitch: Int, start: Int, length: Int, vowel: Vowel }

pub type Round {
  pub readonly title: Text,
  tune: List<Note>,
  bass: List<Note>,
  eighths_apart: Int,
  eighths_in_all: Int,
}

// The choir sings three parts. The piano doubles them, and adds a bass.
pub table Part | entry: Int | octave: F64 {
  sopranos     | 0          | 1.0
  men          | 1          | 0.5
  altos        | 2          | 1.0
  left_hand    | 0          | 1.0
}

// A note as it's performed, with its times in seconds from the start of the evening.
pub data Tone { hertz: F64, vowel: Vowel, from: F64, until: F64 }

// Returns none if the part hasn't come in yet.
pub fn Round.tone_at(self, part: Part, seconds: F64) -> Tone? {
  eighth = seconds_long / F64(@eighths_in_all)
  now = try (seconds / eighth).floor().to_int()
  since_entry = now - part.entry * @eighths_apart
  if since_entry < 0 { return none }

  notes = if part == :left_hand { @bass[..] } else { @tune[..] }
  place = since_entry % length_of(notes)
  note = try notes.last_where(it => it.start <= place)
  start = now - place + note.start
  Tone {
    hertz: hum_hertz * part.octave * (F64(note.pitch) / 12.0).exp2(),
    vowel: note.vowel,
    from: F64(start) * eighth,
    until: F64(start + note.length) * eighth,
  }
}

fn length_of(notes: [Note]) -> Int { notes.last().map(note => note.start + note.length) else 0 }

// Reads notes such as "F#4:2e", which is the F sharp above middle C, for two eighths, sung to "eh".
fn read_notes(score: Str) -> List<Note> {
  var notes = List<Note>()
  for word in score.replace("\n", " ").split(' ') {
    if word == "|" { continue }
    notes.push(read_note(word, length_of(notes)) else panic("a note is misspelled"))
  }

  notes
}

const note_names: List<Text> = ["C", "C#", "D", "D#", "E", "F", "F#", "G", "G#", "A", "A#", "B"]

fn read_note(word: Str, start: Int) -> Note? {
  (name, some(rest)) = word.cut(':') else return none
  letter = name.first_bytes(name.size - 1)
  above_g = try note_names.find_where(it => it == letter) - 7
  octave = try name[name.size - 1].to_digit(10)
  vowel = try Vowel.all.first_where(it => rest.ends_with(it.name))
  Note { pitch: (Int(octave) - 2) * 12 + above_g, start, length: try rest[0].to_digit(10), vowel }
}

pub fn round_for(evening: Evening) -> read Round {
  match evening {
    :monday => lovely_evening
    :wednesday => dona_nobis
    :saturday => tallis
  }
}

const lovely_evening = Round {
  title: "Oh, How Lovely Is the Evening",
  tune: read_notes("""
    G4:4o A4:2a | B4:4a G4:2i | C5:4i B4:2e | B4:2i A4:2i G4:2i | C5:4i B4:2e | B4:2i A4:2i G4:2i
    B4:4e C5:2a | D5:4e B4:2a | E5:4i D5:2i | D5:2i C5:2i B4:2i | E5:4i D5:2i | D5:2i C5:2i B4:2i
    G4:6i | G4:6o | G4:6i | G4:6o | G4:6i | G4:6o
    """),
  bass: read_notes("G2:6a | G2:6a | C3:6a | G2:6a | C3:6a | G2:6a"),
  eighths_apart: 36,
  eighths_in_all: 540,
}

const dona_nobis = Round {
  title: "Dona Nobis Pacem",
  tune: read_notes("""
    G4:1o D4:1o B4:4a | A4:1o D4:1o C5:4i | B4:2a A4:2a G4:2e | G4:2a F#4:4e
    E5:2o D5:1o C5:1o B4:1a A4:1a | D5:3o C5:1o B4:2i | B4:1a A4:1a G4:2a F#4:2a | G4:6e
    D5:6o | D5:6a | D5:2o C5:2o B4:2i | B4:2a A4:4e
    E5:2o E5:4a | D5:2o D5:4i | D5:1a C5:1a B4:2a A4:2a | G4:6e
    G4:6o | F#4:6a | G4:3o A4:1o B4:1i C5:1i | D5:2a D4:4e
    C5:2o C5:4a | B4:2o B4:4i | F#4:1a A4:1a D5:2a D4:2a | G4:6e
    """),
  bass: read_notes("G2:6a | D3:6a | G2:6a | D3:6a | C3:6a | G2:6a | D3:6a | G2:6a"),
  eighths_apart: 48,
  eighths_in_all: 480,
}

const tallis = Round {
  title: "Tallis's Canon",
  tune: read_notes("""
    G4:2o G4:2e F#4:2u G4:2i | G4:2a A4:2o A4:2i B4:2a | G4:2o C5:2o C5:2a B4:2e
    B4:2i A4:2o A4:2a G4:2a | D5:2i C5:2i A4:2o B4:2i | B4:2i A4:2i A4:2o G4:2i
    D4:2i E4:2i F#4:2a G4:2o | B4:2o A4:2a A4:2i G4:2i
    """),
  bass: read_notes("G2:2a C3:2a D3:2a G2:2a"),
  eighths_apart: 8,
  eighths_in_all: 448,
}
