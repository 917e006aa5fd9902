// A reading that's still being typed. If its reader steps away it's covered, and only their name
// brings it back.
import ./reading { Reader }

// This allows for a slip, but not for working through a list of names.
const tries = 3

pub data Draft { name: Text = "", typed: Text = "" }

// A name that's only spaces or punctuation couldn't bring it back.
pub fn Draft.has_name(self) -> Bool { Reader { name: @name }.has_name() }

pub type Sheet {
  draft: Draft,
  pub readonly is_covered: Bool = false,
  pub readonly tries_left: Int = 0,
}
  claim 0 <= @tries_left <= 3
  // A covered draft is only kept while there's a name that could bring it back.
  claim if @is_covered {
    if @tries_left == 0 { @draft == Draft {} } else { not identity_of(@draft.name).is_empty() }
  }

pub fn Sheet.new(name: Str = "") -> Sheet { Sheet { draft: Draft { name } } }

// This is the only way to get at the draft.
pub fn Sheet.shown(self) -> Draft? {
  claim result == if @is_covered { none } else { some(@draft) }

  if @is_covered { none } else { @draft }
}

// Nobody can put their own name on a covered sheet, or change a reading that has no name.
pub fn Sheet.write(edit self, take draft: Draft) {
  spec is_locked = identity_of(old draft.name).is_empty() and old draft.typed != old @draft.typed
  claim if old @is_covered or is_locked { self == old self } else { @shown() == old draft }

  if not @is_covered and (draft.has_name() or draft.typed == @draft.typed) { @draft = draft }
}

pub fn Sheet.cover(edit self) {
  // Only a blank sheet stays open. Covering one again gives no more tries.
  claim @is_covered or (@draft.name.is_blank() and @draft.typed.is_blank())
  claim if old @is_covered { self == old self }
  claim if not old @is_covered and not identity_of(old @draft.name).is_empty() {
    @draft == old @draft and (not @is_covered or @tries_left == 3)
  }

  if @is_covered or (@draft.name.is_blank() and @draft.typed.is_blank()) { return }
  self = if @draft.has_name() {
    Sheet { draft: @draft, is_covered: true, tries_left: tries }
  } else {
    discarded()
  }
}

pub fn Sheet.uncover(edit self, name: Str) {
  spec is_theirs = old @tries_left > 0 and identity_of(name) == identity_of(old @draft.name)
  claim @is_covered == (old @is_covered and not is_theirs)

  // The draft comes back as it was left, and only the last wrong name loses it.
  claim @draft == old @draft or (@is_covered and @tries_left == 0)
  claim if @is_covered and not identity_of(name).is_empty() {
    @tries_left == max(old @tries_left - 1, 0)
  }

  claim if identity_of(name).is_empty() { self == old self }

  given = identity_of(name)
  if not @is_covered or @tries_left == 0 or given.is_empty() { return }
  if given == identity_of(@draft.name) {
    @is_covered = false
  } else if @tries_left > 1 {
    @tries_left -= 1
  } else {
    self = discarded()
  }
}

fn discarded() -> Sheet { Sheet { draft: Draft {}, is_covered: true } }

fn identity_of(name: Str) -> Text { Reader { name }.identity() }

// If the sheet takes someone's typing and they walk away, the name that's on it brings that back.
pub proof fn typing_comes_back(sheet: Sheet, draft: Draft) {
  claim if written(sheet, draft).draft.typed != sheet.draft.typed {
    left_and_uncovered(written(sheet, draft), draft.name).shown() == draft
  }
}

// Only that claim uses these two. They're ordinary functions, since a claim can't edit a value.
fn written(take sheet: Sheet, draft: Draft) -> Sheet {
  var after = sheet
  after.write(draft)
  after
}

fn left_and_uncovered(take sheet: Sheet, name: Str) -> Sheet {
  var after = sheet
  after.cover()
  after.uncover(name)
  after
}
