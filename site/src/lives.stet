// Works out whose each date and age is, and which date is the birth. Names aren't understood, so it
// goes by the order of the clues: a new person begins at ALSO, or when a part comes round again.
import ./ages { Date }
import ./clues { Clue, StatedAge }

pub type Part = birth | death | age

// What a stone says of one person. `mentioned` also has the parts that couldn't be read, and
// `awaited` is a birth or a death whose date is still to come.
pub data Life {
  born: Date? = none,
  died: Date? = none,
  stated: StatedAge? = none,
  mentioned: List<Part> = [],
  awaited: Part? = none,
}

pub fn lives_in(found: [Clue]) -> List<Life> {
  // No date is made up or changed, so an impossible one always has its flag.
  claim every life in result { has_dates_from(life, found) }

  // Each age is given to one person, just as it's stated, and none is written over.
  claim result.filter_map(life => life.stated) == found.filter_map(clue => stated_in(clue))

  var lives = [Life {}].list()
  for at, clue in found {
    invariant lives.size > 0 and every life in lives {
      has_dates_from(life, found) and (life.stated is none or life.mentioned.has(:age))
    }

    invariant lives.filter_map(life => life.stated)
      == found[..at].filter_map(earlier => stated_in(earlier))

    part = part_begun(found[..at], clue, found[at + 1..], lives[lives.size - 1])
    if clue == :also or (part is some(begun) and lives[lives.size - 1].is_past(begun)) {
      lives.push(Life {})
    }

    lives[lives.size - 1].add(clue, part)
  }

  lives
}

spec fn has_dates_from(life: Life, found: [Clue]) -> Bool {
  (if life.born is some(date) { found.has(:date(date)) })
    and (if life.died is some(date) { found.has(:date(date)) })
}

spec fn stated_in(clue: Clue) -> StatedAge? {
  if clue is :age(stated) { stated } else { none }
}

fn Life.add(edit self, clue: Clue, part: Part?) {
  if part is some(begun) { @mentioned.push(begun) }
  if part is some(:birth | :death) { @awaited = part }

  match clue {
    :date(date) => {
      if @awaited == :birth { @born = date }
      if @awaited == :death { @died = date }
      @awaited = none
    }
    :age(stated) => @stated = stated
    else => {}
  }
}

// A birth only ever comes first.
fn Life.is_past(self, part: Part) -> Bool {
  @mentioned.has(part) or (part == :birth and not @mentioned.is_empty())
}

fn Life.is_living(self) -> Bool { @mentioned.has(:birth) and not @mentioned.has(:death) }

// The part of a life that a clue begins, if any. `life` is the person that the stone has reached.
fn part_begun(before: [Clue], clue: Clue, after: [Clue], life: Life) -> Part? {
  match clue {
    // A word for birth or dying with no date of its own is like any other word.
    :born if has_own_date(:birth, after, life) => :birth
    :died if has_own_date(:death, after, life) or has_age_for_date(after, life) => :death
    :date(_) if life.awaited is none => part_for_bare_date(before.last(), after.first(), life)
    :age(_) => :age
    else => none
  }
}

// A date that no word has taken is known by its neighbors.
fn part_for_bare_date(previous: Clue?, next: Clue?, life: Life) -> Part? {
  match (previous, next) {
    // Once someone has died, the date of their burial isn't another person's death.
    (some(:buried), _) if life.is_past(:death) => none
    // Two dates side by side are a birth and a death, as in "1801 – 1860".
    (some(:date(_)), _) if life.is_living() => :death
    (_, some(:date(_))) => :birth
    (_, some(:age(_))) => :death
    else => none
  }
}

// The next date is the word's own, unless another such word or ALSO comes first, or the date has a
// likelier use. Failing any, a trace of one will do.
fn has_own_date(part: Part, after: [Clue], life: Life) -> Bool {
  at = after.find_where(clue => clue is :born | :died | :also | :date(_)) else after.size
  if after.get(at) is not some(:date(_)) { return after.first() == :trace_of_date }

  (between, rest) = (after[..at], after[at..])
  if part == :death and begins_with_birth(rest) {
    // Only in "born 1701, died 1748/1749" is it the death after all.
    return between.is_empty() and life.is_living()
  }

  // If the person is past this part, the word would begin a new one.
  between.is_empty() or not life.is_past(part) or not is_spoken_for(between, rest, life)
}

// Dates side by side pair off as births and deaths, as in "died for his country 1895 – 1917". Only
// an odd one is left over for the word, as in "died 1860, 1805 – 1870".
fn begins_with_birth(rest: [Clue]) -> Bool {
  dates = rest.find_where(clue => clue is not :date(_)) else rest.size
  dates % 2 == 0
}

// Whether a new person who took the first date of the `rest` might rob this one.
fn is_spoken_for(between: [Clue], rest: [Clue], life: Life) -> Bool {
  is_beyond_their_age = between[..between.size - 1].any(clue => clue is :age(_))
  is_their_burial = between.last() == :buried
  is_their_death = life.is_living() and rest.get(1) is some(:age(_))
  is_beyond_their_age or is_their_burial or is_their_death
}

// In "born 1801, died aged 3, Mary died 1870 aged 65", the second age shows that 1870 is another's.
fn has_age_for_date(after: [Clue], life: Life) -> Bool {
  not life.is_past(:death)
    and after.filter(clue => clue != :other) is [:age(_), :died, :date(_), :age(_), ..]
}
