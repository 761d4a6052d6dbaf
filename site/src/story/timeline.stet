// When things happen. The story's only clock is how far the page has been scrolled.

pub type Chapter =
  | site
  | finds
  | thickness
  | curve
  | edge
  | joins
  | trial
  | jugs
  | sprays
  | direction
  | speed
  | meeting
  | room
  | appendix

// Each chapter is this many steps of scrolling. Its picture holds still for the first `hold`, and
// spends the rest turning into the next chapter's. chapters.css has the same proportions.
const chapter_length = 1000
const hold = 375
const change = chapter_length - hold

pub const story_length = 14 * chapter_length

pub type Position = Int where 0 <= it <= story_length

pub fn Chapter.arrival(self) -> Position { Int(self) * chapter_length }
pub fn Chapter.departure(self) -> Position { @arrival() + hold }

// The picture is `share` of the way from one chapter's to the next's.
pub data Passage { from: Chapter, to: Chapter, share: F64 }

pub fn passage_at(position: Position) -> Passage {
  from = Chapter.all[min(position / chapter_length, Int(Chapter.appendix))]
  to = Chapter.all.get(Int(from) + 1) else from
  Passage { from, to, share: progress(position, to) }
}

pub fn Passage.nearer(self) -> Chapter {
  if @share < 0.5 { @from } else { @to }
}

// This goes from 0 to 1 while the picture turns into a chapter's, and then stays at 1.
pub fn progress(position: Position, chapter: Chapter) -> F64 {
  ramp(position, chapter.arrival() - change, change)
}

fn ramp(position: Position, start: Int, length: Int) -> F64 {
  F64((position - start).clamp(0, length)) / F64(length)
}

// Goes gently from 0 to 1 as `share` goes from `start` to `end`.
pub fn eased(share: F64, start: F64 = 0.0, end: F64 = 1.0) -> F64 {
  along = ((share - start) / (end - start)).clamp(0.0, 1.0)
  along * along * (3.0 - 2.0 * along)
}

const fade = change / 3

// The opacity of something that belongs to the chapters from `first` to `last`, or to the end.
pub fn presence(position: Position, first: Chapter, last: Chapter?) -> F64 {
  gone = last.map(chapter => ramp(position, chapter.departure(), fade)) else 0.0
  ramp(position, first.arrival() - fade, fade) - gone
}

// A shard takes this many steps to fly to its jug, and its threads take this many to be tied.
const flight_length = 150
const tying_length = 40

// The position at which the shard with this turn lands in its jug, when there are `count` in all.
pub fn landing(turn: Int, count: Int) -> Int {
  require 0 <= turn < count, 9 <= count <= 1000

  // No shard leaves for its jug before the charts are done.
  claim Chapter.edge.departure() <= result - flight_length

  // All are tied while a try is still kept, so nothing moves when that's forgotten.
  claim result + tying_length <= last_with_try

  // The last three wait until the reader has had a try, and all the others are in place by then.
  claim if turn >= count - 3 {
    result - flight_length >= Chapter.trial.departure()
  } else {
    result + tying_length <= Chapter.trial.arrival()
  }

  (first_batch, sure) = (count / 3, count - 3)
  if turn < first_batch { return spaced(:joins, turn, first_batch, 150) }
  if turn < sure {
    return spaced(:trial, turn - first_batch, sure - first_batch, 430)
  }

  Chapter.trial.departure() + flight_length + 30 * (turn - sure)
}

// Spreads `count` landings over the last `length` steps that leave time to tie their threads.
fn spaced(chapter: Chapter, index: Int, count: Int, length: Int) -> Int {
  chapter.arrival() - tying_length - length + length * index / count
}

pub fn flight(position: Position, landing: Int) -> F64 {
  eased(ramp(position, landing - flight_length, flight_length))
}

pub fn tying(position: Position, landing: Int) -> F64 { ramp(position, landing, tying_length) }

// A shard that the reader fits is treated as if it had landed just before the trial, so it's in
// place and tied at once.
pub const early_landing = Chapter.trial.arrival() - tying_length

// The reader's claims rest on this and is_try_kept, so both are held to README.md's numbers.
pub fn is_trial_open(position: Position) -> Bool {
  claim result == (6000 <= position <= 6375)

  Chapter.trial.arrival() <= position <= Chapter.trial.departure()
}

// A try is kept from the start of the trial until the story has placed the doubtful shards itself.
pub const last_with_try = Chapter.trial.departure() + 2 * flight_length - 1

pub fn is_try_kept(position: Position) -> Bool {
  claim result == (6000 <= position <= 6674)

  Chapter.trial.arrival() <= position <= last_with_try
}

// From the appendix's arrival to the foot of the page is one moment.
pub fn is_appendix_open(position: Position) -> Bool {
  claim result == (position >= 13_000)

  position >= Chapter.appendix.arrival()
}

// A second opinion is kept while the appendix's chapter mark is lit, from halfway into its picture.
pub fn is_opinion_kept(position: Position) -> Bool {
  claim result == (position >= 12_688)

  position >= Chapter.appendix.arrival() - change / 2
}
