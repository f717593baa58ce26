// What the saved rows say, in the brief's terms. None of this is ever run. The queries are proved
// against it, so it shares no helper with them.
part of state

pub spec fn State.saved_wording(self, number: Int, version: Int) -> Wording? {
  @wordings.row((number, version))
}
