// What a key may do to the editor, in the terms that the claims of `keys.handle` use. None of this
// runs in the program, and it's kept apart from src/keys.stet so that one slip can't change both.
//
// Each rule compares the editor `before` one event with the editor `after` it.
import extra/tui { Event }
import ./app { App }
import ./floors { Floor }

spec fn is_key(event: Event, letter: Char) -> Bool {
  event is :key(:char(typed), :plain) and typed == letter
}

pub spec fn is_yes(event: Event) -> Bool { is_key(event, 'y') }

// The key did nothing, except to count as the key after e.
spec fn was_ignored(before: App, after: App) -> Bool {
  identical(after, App { ..before, last_key_was_e: false })
}

spec fn keeps_the_map(before: App, after: App) -> Bool { after.draft.floor == before.draft.floor }

// A key with Alt does nothing. It's taken, so that the library does nothing with it either.
pub spec fn ignores_alt(before: App, event: Event, after: App, is_taken: Bool) -> Bool {
  if event is :key(_, held) and held.has_alt { is_taken and was_ignored(before, after) }
}

// Only y at the export's question is a yes. No answer changes the map, and nor does any key under
// a yes.
pub spec fn answers_safely(before: App, event: Event, after: App) -> Bool {
  was_asking = before.mode is :exporting(_)
  (if after.has_yes() { before.has_yes() or (was_asking and is_yes(event)) })
    and if was_asking or after.has_yes() { keeps_the_map(before, after) }
}

// A y that's the very next key after e never changes the map. If it's too late for the question, it
// does nothing at all.
pub spec fn ignores_a_late_yes(before: App, event: Event, after: App) -> Bool {
  was_e = if event is :key(_, _) { is_key(event, 'e') } else { before.last_key_was_e }
  after.last_key_was_e == was_e
    and if before.last_key_was_e and is_yes(event) {
      keeps_the_map(before, after) and if before.mode is :editing { was_ignored(before, after) }
    }
}

// Copying never changes the map, or what can be undone and redone. No other key changes the copy.
pub spec fn copies_safely(before: App, event: Event, after: App) -> Bool {
  if is_key(event, 'd') {
    identical(after.draft, before.draft)
  } else {
    identical(after.clipping, before.clipping)
  }
}

// A paste changes only the cells that it lands on and the arrows on their sides. It's one step to
// undo, and leaves the editor where z will do that.
pub spec fn pastes_safely(before: App, event: Event, after: App) -> Bool {
  if is_key(event, 'i') and not identical(after.draft, before.draft) {
    after.clipping is some(clipping)
      and clipping.spares_the_rest(before.cursor, before.draft.floor, after.draft.floor)
      and after.draft.undoes_to(before.draft.floor)
      and after.mode is :editing
  }
}

pub spec fn undoes_one_step(before: App, event: Event, after: App) -> Bool {
  if is_key(event, 'z') and before.mode is :editing {
    every floor: Floor {
      if before.draft.undoes_to(floor) { after.draft.floor == floor }
    }
  }
}
