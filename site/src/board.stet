// The board holds the stones and their readings. The readings are private to this file: a `Card`
// has none of their letters, and getting them takes a visitor's `Receipt` or the keeper's `Key`.
// Only the `Key` gets a stone's closures, which have the keeper's notes.
import json { Json }
import time
import unicode
import ./closures { Closure, Note, Subject }
import ./doubts { Doubt }
import ./lock { Key }
import ./marks
import ./places { Place }
import ./reading { Reader, Reading }
import ./refusals { KeeperRefusal, VisitorRefusal }
import ./renaming { Renaming }
import ./study { Flag, Stage, Study }

part proofs/board

// Aligning two readings takes time for every pair of their letters, so their length is limited.
pub const longest_reading = 1000
pub const longest_name = 40

pub type Shape = round | pointed | shouldered | square

// What a visitor is told in order to find a stone.
pub data Label is Json { plot: Text, whereabouts: Text, shape: Shape, is_invented: Bool = false }

data Stone is Json { label: Label, readings: List<Reading> = [], closures: List<Closure> = [] }

pub type Board { stones: Map<Int, Stone> = Map(), next_id: Int = 1 }
  // Nobody reads a stone twice. By then they have seen what the others wrote.
  claim every _, stone in @stones { has_different_readers(stone.readings) }
  claim every id, _ in @stones { id < @next_id }

type Saved { stones: Map<Int, Stone>, next_id: Int }
pub Saved is Json

// A saved board that breaks the rules above isn't loaded.
pub Board is StandIn {
  fn stand_in(self) -> Saved { Saved { stones: @stones, next_id: @next_id } }

  fn from_stand_in(take saved: Saved) -> Board? {
    if saved.stones.any((id, stone) => id >= saved.next_id or repeats_a_reader(stone.readings)) {
      return none
    }

    Board { stones: saved.stones, next_id: saved.next_id }
  }
}

// This compares as `is_same_as` does, but works out each name's identity only once.
fn repeats_a_reader(readings: [Reading]) -> Bool {
  claim result == not has_different_readers(readings)

  identities = readings.map(reading => reading.reader.identity())
  for later, identity in identities {
    if identities[..later].has(identity) { return true }
  }

  false
}

spec fn has_different_readers(readings: [Reading]) -> Bool {
  every later in 0..readings.size {
    every earlier in 0..later {
      readings[earlier].reader.identity() != readings[later].reader.identity()
    }
  }
}

// All that a visitor may know of a stone before reading it.
pub data Card {
  key id: Int,
  label: Label,
  stage: Stage,
  readers: Int,
  agreed_percent: Int,
  lines: Int,
  places: List<Place>,
}

// Only `Board.submit` can make a receipt.
pub type Receipt { pub readonly id: Int, pub readonly reader: Reader }

// The difference that one person's reading makes. It can lose letters as well as gain them.
pub data Contribution { stage_without: Stage, letters_gained: Int }

// All that the keeper may know of a stone.
pub data Record {
  key id: Int,
  label: Label,
  readings: List<Reading>,
  closures: List<Closure>,
  study: Study,
}

pub fn Record.stage(self) -> Stage { closures.stage_of(@study, @closures) }

pub fn Board.new() -> Board { Board {} }

pub fn Board.add(edit self, label: Label) -> Int {
  claim not (old @stones).has(result) and @stones.get(result) == Stone { label }
  claim every id, stone in old @stones { @stones.get(id) == stone }

  @stones[@next_id] = Stone { label }
  @next_id += 1
  @next_id - 1
}

// Adds a stone if `id` is none, and otherwise changes its label.
pub fn Board.save_label(edit self, _key: Key, id: Int?, label: Label) {
  claim every other, stone in old @stones { @stones.get(other)?.readings == stone.readings }
  claim every other, stone in old @stones { @stones.get(other)?.closures == stone.closures }

  if label.plot.is_blank() { fail KeeperRefusal.no_plot }
  if @stones.any(
    (other, stone) => other != id and unicode.equals_no_case(stone.label.plot, label.plot)
  ) {
    fail KeeperRefusal.plot_is_taken
  }

  if id is some(existing) {
    if not @stones.has(existing) { fail KeeperRefusal.stone_is_gone }
    @stones[existing].label = label
  } else {
    _ = @add(label)
  }
}

pub fn Board.remove(edit self, _key: Key, ids: [Int]) {
  claim every id, stone in old @stones {
    @stones.get(id) == if ids.has(id) { none } else { some(stone) }
  }

  @stones.retain((id, _) => not ids.has(id))
}

pub fn Board.submit(edit self, id: Int, reader: Reader, typed: Str) -> Receipt {
  claim fails == ((old self).refusal(id, reader, typed) is not none)
  claim if fails { identical(self, old self) }

  // No stone takes two readings that were handed in under one name, whatever has changed since.
  claim if succeeds {
    every earlier in (old @stones)[id].readings { not earlier.handed_in_under().is_same_as(reader) }
  }

  // The reading is kept exactly as it was typed, and no other reading is touched.
  claim if succeeds {
    result.id == id
      and result.reader == reader
      and @stones[id].readings == (old @stones)[id].readings + [Reading { reader, typed }]
  }

  claim every other, stone in old @stones { other == id or @stones.get(other) == stone }
  claim every other, stone in old @stones { @stones.get(other)?.closures == stone.closures }

  if @refusal(id, reader, typed) is some(refusal) { fail refusal }
  @stones[id].readings.push(Reading { reader, typed })
  Receipt { id, reader }
}

pub fn Board.refusal(self, id: Int, reader: Reader, typed: Str) -> VisitorRefusal? {
  // Any new reader's reading is taken, if it has a mark in it and isn't too long.
  claim (result is none)
    == (@stones.get(id) is some(stone)
      and reader.has_name()
      and reader.name.char_count() <= 40
      and stone.readings.all(reading => not reading.reader.is_same_as(reader))
      and stone.readings.all(reading => not reading.handed_in_under().is_same_as(reader))
      and typed.char_count() <= 1000
      and not marks.parse(typed).is_empty())

  if not @stones.has(id) { return :stone_is_gone }
  if not reader.has_name() { return :no_name }
  if reader.name.char_count() > longest_name { return :long_name }
  if @has_read_under_either_name(id, reader) { return :already_read }
  if typed.char_count() > longest_reading { return :long_reading }
  if marks.parse(typed).is_empty() { :nothing_typed } else { none }
}

// The name that a reading was handed in under still counts once the keeper has changed it, since
// its reader may well give it again.
pub fn Board.has_read_under_either_name(self, id: Int, reader: Reader) -> Bool {
  stone = @stones.get(id) else return false
  @has_read_under_current_name(id, reader)
    or stone.readings.any(reading => reading.handed_in_under().is_same_as(reader))
}

fn Board.has_read_under_current_name(self, id: Int, reader: Reader) -> Bool {
  stone = @stones.get(id) else return false
  stone.readings.any(reading => reading.reader.is_same_as(reader))
}

// The name that's now on a receipt's reading, since the keeper may have changed it in another tab.
// An old board may have two that were handed in under one name, and then it's the later.
pub fn Board.current_name(self, receipt: Receipt) -> Reader? {
  claim (result is not none) == @was_handed_in(receipt)

  stone = try @stones.get(receipt.id)
  stone.readings.last_where(reading => reading.handed_in_under().is_same_as(receipt.reader))?.reader
}

spec fn Board.was_handed_in(self, receipt: Receipt) -> Bool {
  @stones.get(receipt.id) is some(stone)
    and stone.readings.any(reading => reading.handed_in_under().is_same_as(receipt.reader))
}

pub fn Board.readings(self, receipt: Receipt) -> List<Reading>? {
  // A visitor gets a stone's readings only once their own is among them.
  claim if result is some(readings) {
    readings == @stones[receipt.id].readings
      and readings.any(reading => reading.handed_in_under().is_same_as(receipt.reader))
  }

  claim (result is not none) == @was_handed_in(receipt)

  if @current_name(receipt) is not none { @stones[receipt.id].readings } else { none }
}

pub fn Board.contribution(self, receipt: Receipt) -> Contribution? {
  claim (result is not none) == @was_handed_in(receipt)

  // The name comes from their reading, so it finds that one exactly, with no need for `is_same_as`.
  (theirs, readings) = (try @current_name(receipt), try @readings(receipt))
  without = study.of(readings.filter(reading => reading.reader != theirs))
  Contribution {
    stage_without: closures.stage_of(without, @stones[receipt.id].closures),
    letters_gained: study.of(readings).agreed_letters() - without.agreed_letters(),
  }
}

pub fn Board.record(self, _key: Key, id: Int) -> Record? {
  claim (result is none) == not @stones.has(id)
  claim if result is some(record) {
    record.id == id
      and record.readings == @stones[id].readings
      and record.closures == @stones[id].closures
      and record.study == study.of(record.readings)
  }

  stone = try @stones.get(id)
  Record {
    id,
    label: stone.label,
    readings: stone.readings,
    closures: stone.closures,
    study: study.of(stone.readings),
  }
}

pub fn Board.records(self, key: Key) -> List<Record> {
  // The keeper gets every stone.
  claim every id, _ in @stones {
    any record in result { @record(key, id) == record }
  }

  @stones.keys().filter_map(id => @record(key, id))
}

// The keeper can stop a reading from counting, as when it's of the wrong stone, but can't edit it.
// `reader` is copied from the record and never typed, so it's compared exactly. If another tab has
// changed it since, even just its capitals, nothing happens.
pub fn Board.set_aside(edit self, _key: Key, id: Int, reader: Reader, is_set_aside: Bool) {
  claim every other, stone in old @stones {
    @stones.get(other) is some(now) and has_same_words(now.readings, stone.readings)
  }

  claim every other, stone in old @stones { @stones.get(other)?.closures == stone.closures }

  // It changes whether that one reading counts, and no other.
  claim every other, stone in old @stones {
    every i, reading in stone.readings {
      @stones[other].readings[i].is_set_aside
        == if other == id and reading.reader == reader {
          is_set_aside
        } else {
          reading.is_set_aside
        }
    }
  }

  stone = @stones.get(id) else return
  index = stone.readings.find_where(reading => reading.reader == reader) else return
  @stones[id].readings[index].is_set_aside = is_set_aside
}

spec fn has_same_words(a: [Reading], b: [Reading]) -> Bool {
  a.size == b.size and every i in 0..a.size {
    a[i].reader == b[i].reader
      and a[i].handed_in_under() == b[i].handed_in_under()
      and a[i].typed == b[i].typed
  }
}

// `subject` is what the keeper saw. Another tab may have changed the stone since.
pub fn Board.close(edit self, _key: Key, id: Int, subject: Subject, date: time.Date, note: Str) {
  claim succeeds
    == ((old @stones).get(id) is some(stone)
      and note.char_count() <= 200
      and closures.subjects_in(study.of(stone.readings)).has(subject)
      and stone.closures.all(closure => closure.subject != subject))
  claim if fails { identical(self, old self) }
  claim if succeeds {
    @stones[id].closures == (old @stones)[id].closures + [Closure { subject, date, note }]
  }

  // No reading changes, so neither does anything that's worked out from them.
  claim only_closures_differ(@stones, old @stones, id)

  stone = @stones.get(id) else fail KeeperRefusal.stone_is_gone
  if not closures.subjects_in(study.of(stone.readings)).has(subject) {
    fail KeeperRefusal.has_changed
  }

  if stone.closures.any(closure => closure.subject == subject) { fail KeeperRefusal.already_closed }
  closure = Closure { subject, date, note: Note.of(note) else fail KeeperRefusal.long_note }
  @stones[id].closures.push(closure)
}

// Deletes a closure, whether or not it still applies.
pub fn Board.reopen(edit self, _key: Key, id: Int, subject: Subject) {
  claim if (old @stones).get(id) is some(stone) {
    @stones[id].closures == stone.closures.filter(closure => closure.subject != subject)
  }

  claim only_closures_differ(@stones, old @stones, id)

  if @stones.has(id) {
    @stones[id].closures.retain(closure => closure.subject != subject)
  }
}

spec fn only_closures_differ(now: Map<Int, Stone>, before: Map<Int, Stone>, id: Int) -> Bool {
  now.size == before.size and every other, stone in before {
    now.get(other) is some(it)
      and it.label == stone.label
      and it.readings == stone.readings
      and (other == id or it.closures == stone.closures)
  }
}

// Changes a reader's name on every stone, and returns how many readings they have.
pub fn Board.rename(edit self, _key: Key, change: Renaming) -> Int {
  spec theirs = (old self).readings_by(change.from)
  claim succeeds
    == (change.to.has_name()
      and change.to.name.char_count() <= 40
      and theirs > 0
      and every _, stone in old @stones { not has_both_names(stone.readings, change) })

  // The name changes on all of their readings, or on none.
  claim if fails { identical(self, old self) } else { result == theirs }
  claim @stones.size == (old @stones).size
  claim if succeeds {
    every id, stone in old @stones {
      @stones.get(id) is some(now) and only_the_name_differs(now, stone, change)
    }
  }

  if not change.to.has_name() { fail KeeperRefusal.no_name }
  if change.to.name.char_count() > longest_name { fail KeeperRefusal.long_name }
  count = @readings_by(change.from)
  if count == 0 { fail KeeperRefusal.name_is_gone }

  var stones = Map<Int, Stone>()
  for id, stone in @stones {
    invariant stones.size + _rest.size() == @stones.size
    invariant every done, now in stones {
      @stones.has(done) and not _rest.has(done) and has_different_readers(now.readings)
    }

    invariant every done, before in @stones {
      _rest.has(done)
        or (not has_both_names(before.readings, change)
          and stones.get(done) is some(now)
          and only_the_name_differs(now, before, change))
    }

    if clashes(stone.readings, change) { fail KeeperRefusal.read_by_both(stone.label.plot) }
    stones[id] = renamed(stone, change)
  }

  @stones = stones
  count
}

// Nobody has two readings of one stone, so it's enough to count their stones.
fn Board.readings_by(self, reader: Reader) -> Int {
  claim (result > 0) == any id, _ in @stones { @has_read_under_current_name(id, reader) }

  @stones.keys().count(id => @has_read_under_current_name(id, reader))
}

fn clashes(readings: [Reading], change: Renaming) -> Bool {
  claim if has_different_readers(readings) { result == has_both_names(readings, change) }

  not change.is_for(change.to)
    and readings.any(reading => change.is_for(reading.reader))
    and readings.any(reading => reading.reader.is_same_as(change.to))
}

spec fn has_both_names(readings: [Reading], change: Renaming) -> Bool {
  any i, a in readings {
    any j, b in readings {
      i != j and a.reader.is_same_as(change.from) and b.reader.is_same_as(change.to)
    }
  }
}

spec fn only_the_name_differs(now: Stone, before: Stone, change: Renaming) -> Bool {
  opaque

  now.label == before.label
    and now.readings.size == before.readings.size
    and (every i, reading in before.readings {
      change.is_made_in_reading(now.readings[i], reading)
    })
    and now.closures.size == before.closures.size
    and every i, closure in before.closures { change.is_made_in_closure(now.closures[i], closure) }
}

fn renamed(stone: Stone, change: Renaming) -> Stone {
  proved require has_different_readers(stone.readings)
    and not has_both_names(stone.readings, change)
  claim only_the_name_differs(result, stone, change) and has_different_readers(result.readings)

  Stone {
    ..stone,
    readings: stone.readings.map(reading => change.reading(reading)),
    closures: stone.closures.map(closure => change.closure(closure)),
  }
}

pub fn Board.cards(self) -> List<Card> {
  claim result.size == @stones.size
  claim every id, stone in @stones { result.has(card_for(id, stone)) }
  claim every card in result {
    @stones.get(card.id) is some(stone) and card == card_for(card.id, stone)
  }

  @stones.map((id, stone) => card_for(id, stone))
}

fn card_for(id: Int, stone: Stone) -> Card {
  spec studied = study.of(stone.readings)
  spec outline = doubts.outline_of(studied.spots)

  // This is all that a card holds, and none of it is a letter, a name or a note. A new field has to
  // be accounted for here.
  claim result == Card {
    id,
    label: stone.label,
    stage: closures.stage_of(studied, stone.closures),
    readers: stone.readings.count(reading => not reading.is_set_aside),
    agreed_percent: result.agreed_percent,
    lines: outline.count(tile => tile.gap == :new_line),
    places: studied.doubts
      .filter(
        doubt => doubt.kind != :lost and not closures.is_closed(:letters(doubt), stone.closures)
      )
      .map(doubt => doubt.place),
  }

  claim result.agreed_percent
    == if outline.is_empty() {
      0
    } else {
      outline.count(tile => tile.is_agreed) * 100 / outline.size
    }

  claim result.stage != :closed_with_gaps or result.places.is_empty()
  claim every place in result.places {
    any site in places.find(outline) { site.place == place }
  }

  // The next visitor is sent to each doubtful letter of a disputed stone, unless it's lost or
  // the keeper has closed its place.
  claim every at, spot in studied.spots {
    if studied.stage == :disputed
        and spot.status is not :agreed(_)
        and not doubts.is_lost(studied.collation, spot) {
      (any place in result.places { places.points_to(place, outline, at) })
        or any doubt in studied.doubts {
          places.points_to(doubt.place, outline, at)
            and closures.is_closed(:letters(doubt), stone.closures)
        }
    }
  }

  found = study.of(stone.readings)
  Card {
    id,
    label: stone.label,
    stage: closures.stage_of(found, stone.closures),
    readers: found.collation.rows.size,
    agreed_percent: found.agreed_percent(),
    lines: found.spots.count(spot => spot.gap == :new_line),
    places: places_to_visit(found.doubts, stone.closures),
  }
}

fn places_to_visit(found: [Doubt], closed: [Closure]) -> List<Place> {
  claim every doubt in found {
    doubt.kind == :lost or closures.is_closed(:letters(doubt), closed) or result.has(doubt.place)
  }

  found
    .filter(doubt => doubt.kind != :lost and not closures.is_closed(:letters(doubt), closed))
    .map(doubt => doubt.place)
}
