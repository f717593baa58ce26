// The page's half of rule 14 in NOTES.md. A draft keeps when it was begun and what its author has
// been told, and the server refuses it if a ground has any other new wording (src/unseen.stet).
import calls { CallError }
import drafts
import editing { Draft }
import form_state
import router
import ../../share/entries { Ref, ground_restated, grounds_to_check, tell_of_restated }
import ../../src/deciding { Proposal }
import ../../src/decisions
import ../../src/records { WordingRef }

// Writes into a form's draft the serial that was next as the form was opened. It draws nothing.
pub view KeepWhenBegun(form_id: Str, edit draft: Draft<Proposal>, next_serial: Int) {
  var opened = next_serial

  // Back draws a screen from the results that it had when it was left.
  task catch_up {
    if router.arrival is :back_forward { @opened = await Server.decisions.next_serial() }
  }

  // This waits for an edit, since a form that's only looked at should leave no draft. One that
  // comes back is left as it is, even if an earlier build gave it no `begun`.
  task begin_draft {
    run while form_state.is_dirty(form_id)

    if not drafts.all.any(has_come_back) and not @draft.known.begun.is_on() {
      @draft.known.begun.set(@opened)
    }
  }
}

// Whether it was typed on an earlier visit, and is in the form on this screen now.
fn has_come_back(kept: drafts.Summary) -> Bool {
  is_for_this_screen = kept.has_form
  was_typed_earlier = kept.status is :restored
  awaits_continue_here = kept.can_continue
  is_for_this_screen and was_typed_earlier and not awaits_continue_here
}

// The new wordings that a form was refused for, given the grounds that its decision has now. Any
// other kind of refusal is passed on.
pub fn unseen_behind(
  refusal: CallError,
  draft: Draft<Proposal>,
  present: [Ref] = [],
) -> List<WordingRef> {
  if refusal.code != ground_restated { fail refusal }
  sent = draft.value() else panic("a draft that was sent fits its type")
  await Server.decisions.unseen(grounds_to_check(present, sent.grounds), sent.known)
}

// The message names just what's marked as told, so no restatement can slip between the two.
pub fn tell(edit draft: Draft<Proposal>, unseen: [WordingRef]) -> CallError {
  for wording in unseen { draft.known.told.push(Draft.of(wording)) }
  calls.invalid(tell_of_restated(unseen.map(it => Ref.decision(it.number))))
}
