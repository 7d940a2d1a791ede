// The notes in the margin, which a patient hand writes one at a time.
import ../gait { Pose }
import ../rules/creature { Creature }
import ../rules/day { Day }
import ./remarks { Remark }

// For each note, the hand comes in, writes, goes away, and thinks.
pub const reaching_ticks = 20
const letter_ticks = 3
const thinking_ticks = 50

const most_notes = 24

pub data Note { key id: Int, text: Text, is_finding: Bool, ticks: Int = 0 }

// How many of its letters are on the paper, including a part of one.
pub fn Note.letters_written(self) -> F64 {
  (F64(@ticks - reaching_ticks) / F64(letter_ticks)).clamp(0.0, F64(@text.size))
}

// This is negative until the last letter is done.
pub fn Note.ticks_since_written(self) -> Int { @ticks - reaching_ticks - @text.size * letter_ticks }

fn Note.is_done(self) -> Bool { @ticks_since_written() >= thinking_ticks }

pub type Journal {
  pub readonly notes: List<Note> = [],
  pub readonly findings: Int = 0,
  // How many times the observer has seen them find each other.
  pub readonly fondness: Int,
  // This changes whenever there's something new to see.
  pub readonly revision: Int = 0,
  pub readonly said_this_trial: List<Remark> = [],
}
  // No remark is made twice in a trial.
  claim every i in 0..@said_this_trial.size { not @said_this_trial[..i].has(@said_this_trial[i]) }
  // Latecomers are only mentioned once the reader has been told about grazing.
  claim every i in 0..@said_this_trial.size {
    if @said_this_trial[i] == :latecomer { @said_this_trial[..i].has(:grazing) }
  }

pub fn Journal.new(fondness: Int = 0) -> Journal { Journal { fondness } }

pub fn Journal.begin_trial(edit self) { @said_this_trial.clear() }

// A remark is only begun while it's true, so those that come up while the hand is busy are missed.
pub fn Journal.observe(edit self, animal: Creature, poses: [Pose], trial: Int) {
  claim @findings == old @findings and @fondness == old @fondness
  claim identical(self, old self) or any remark: Remark {
    remark.is_borne_out(animal, poses)
      and @notes.last()?.text == remark.wording(trial, frightened: animal.fright.bus)
      and @said_this_trial == old @said_this_trial + [remark]
  }

  if not @notes.all(note => note.is_done()) { return }
  due = Remark.all.filter(remark => @may_say(remark))
  chosen = due.first_where(remark => remark.is_true(animal, poses)) else return
  @said_this_trial.push(chosen)
  @add(chosen.wording(trial, frightened: animal.fright.bus))
}

fn Journal.may_say(self, remark: Remark) -> Bool {
  not @said_this_trial.has(remark) and (remark != :latecomer or @said_this_trial.has(:grazing))
}

// A finding is never missed, and waits its turn if it has to.
pub fn Journal.conclude(edit self, trial: Int, day: Day) {
  claim @findings == old @findings + 1
  claim @fondness == old @fondness + (if day == :sunday { 0 } else { 1 })
  claim any note in @notes {
    note.is_finding and note.text == remarks.finding(trial, day) and note.ticks == 0
  }

  @add(remarks.finding(trial, day), is_finding: true)
  @findings += 1
  if day == :sunday {
    @add(remarks.sunday_afterthought(trial))
  } else {
    @add(remarks.afterthought(@fondness))
    @fondness += 1
  }
}

fn Journal.add(edit self, text: Str, is_finding: Bool = false) {
  id = (@notes.last()?.id else 0) + 1
  @notes.push(Note { id, text, is_finding })
  if @notes.size > most_notes { @notes.remove(0) }
}

pub fn Journal.tick(edit self) {
  current = @notes.find_where(note => not note.is_done()) else return
  is_hurried = @notes[current + 1..].any(note => note.is_finding)
  @notes[current].ticks += if is_hurried { 3 } else { 1 }
  @revision += 1
}

// The notes that the hand has got to.
pub fn Journal.begun(self) -> List<Note> { @notes.filter(note => note.ticks > 0) }
