// Proves that an assessor learns nothing of anyone else's marks by posting their own, even from a
// refusal. Nothing calls this code.
part of marks

type Outcome = replied(Given) | refused(error.Error)

fn outcome(reply: fn() -> Given fails error.Error) -> Outcome {
  :replied(reply() catch refusal { return :refused(refusal) })
}

// Gives, changes or withdraws a mark.
fn set_mark(edit state: State, key: MarkKey, mark: Private<Mark>?) {
  if mark is some(stored) { state.marks.put(key, stored) } else { state.marks.remove(key) }
}

pub fn posting_hides_other_marks(
  edit state: State,
  tx: Tx,
  panel: Str,
  new: NewMark,
  key: MarkKey,
  mark: Private<Mark>?,
) -> ProofOnly<Bool> fails nothing {
  claim result

  if key.1 == tx.user_id { return proof_only(true) }
  var other_state = copy state

  // allow(lost-edit): only the two replies are compared
  set_mark(edit other_state, key, mark)
  before = outcome(() => give_mark(edit state, tx, panel, new))
  after = outcome(() => give_mark(edit other_state, tx, panel, new))
  proof_only(identical(before, after))
}
