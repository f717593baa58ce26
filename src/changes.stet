// What has been restated since what. Like a standing, none of this is saved.
part of state

// A place in the order of saving: a serial and a time. No two rows share a serial, apart from the
// old ones that have 0, so the clock only decides between those.
pub type Turn = (Int, Moment)

fn State.turn_of_wording(self, number: Int, version: Int) -> Turn {
  @wordings.read((number, version), it => (it.serial, it.signed.at))
    else panic("the wordings have a gap")
}

// When its author last vouched for a decision.
pub fn State.last_checked(self, _user: User, number: Int) -> Turn {
  @turn_of_wording(number, @wordings.count_under(number))
}

// When each decision was last restated. It leaves out those that never were.
pub type Restatements = Map<Ref, Turn>

pub fn State.restatements(self, _user: User) -> Restatements {
  var latest = Map<Ref, Turn>()
  for number in @decisions.all().keys() {
    count = @wordings.count_under(number)
    if count > 1 {
      latest[Ref.decision(number)] = @turn_of_wording(number, count)
    }
  }

  latest
}
