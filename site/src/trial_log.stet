// The latest trials, which the browser saves and its tabs share.
import json { Json }
import page
import storage
import ./design { Design }
import ./rules/old_layouts { DesignV1, EntryV1 }
import ./rules/trial { Outcome }

const most_entries = 20

// `order` is higher for a newer entry.
pub data Entry { order: Int, design: Design, outcome: Outcome }

pub Entry is Json {
  is_saved = true
  version = 2
  fn upgrade(take old: EntryV1) -> Entry {
    DesignV1 { shape, scheme, thickness, mold } = old.design
    design = Design { shape, scheme, thickness, mold: mold.in_order() }
    Entry { order: old.order, design, outcome: old.outcome_in_order() }
  }
}

// Each entry is a record of its own, so one tab's save never undoes another's. Records are also
// kept apart from the design's slot, so they can't take its room.
live saved = storage.records<Entry>("trials", shows_notice: false)

pub live entries = @saved.all
pub live is_loading = @saved.is_loading

live newest_first = @entries.map((key, entry) => (entry.order, key)).sorted().reversed()

// Two tabs that log at the same moment can leave an entry too many.
pub live listed = @newest_first[..min(@newest_first.size, most_entries)].map(((_, key)) => key)

// Returns the new entry's key.
pub fn add(design: Design, outcome: Outcome) -> Text {
  key = page.uuid()

  // The clock can be set back, and the new entry still has to come first.
  order = max(Clock.now().ms(), (@newest_first.first()?.0 else 0) + 1)
  @saved.set(key, Entry { order, design, outcome })
  drop_unlisted()
  key
}

// An entry that has been deleted stays deleted.
fn update(key: Str, outcome: Outcome) { @saved.change(key, entry => entry.outcome = outcome) }

pub fn delete(key: Str) {
  drop_unlisted()
  @saved.remove(key)
}

fn drop_unlisted() {
  for key in @entries.keys().filter(key => not @listed.has(key)) { @saved.remove(key) }
}

// Keeps one entry for a trial that may end more than once.
pub type Clerk { design: Design, key: Text? = none, logged: Outcome? = none }

pub fn Clerk.new(design: Design) -> Clerk { Clerk { design } }

pub fn Clerk.log(edit self, latest: Outcome?) {
  outcome = latest else return
  if @logged == outcome { return }
  @logged = outcome
  if @key is some(key) { update(key, outcome) } else { @key = add(@design, outcome) }
}

pub view SaveWarning() {
  if @saved.has_failed {
    <p role="alert" class="alert danger">
      "There's no room to save the log of trials, so its latest changes won't outlast a reload."
    </p>
  }
}
