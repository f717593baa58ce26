// A plain model of SPEC.md and NOTES.md, which log.tests compares the server with. It calls none of
// the server's code.
import calls { CallErrorKind }
import ../share/entries { Entry, Ref, Standing }
import ./records { RemarkKind, Statement }
import ./team { a, d }

// The admin is always an architect, and manages the others' accounts.
pub type Person = ann | bo | cy | admin
pub type Colleague = Person where it is not :admin
pub type Name = ann | bo | cy | di

// There are few numbers, so that moves often meet. The highest aren't in the log at first.
pub type AssumptionNumber = Int where 1 <= it <= 4
pub type DecisionNumber = Int where 1 <= it <= 7
pub type Ground = assumption(AssumptionNumber) | decision(DecisionNumber)
pub type Ticks = one(Ground) | two(Ground, Ground) | three(Ground, Ground, Ground)

pub type Deed =
  | assume
  | challenge(AssumptionNumber)
  | uphold(AssumptionNumber)
  | fell(AssumptionNumber)
  | decide(Ticks)
  | restate(DecisionNumber, Ticks)
  | withdraw(DecisionNumber)
  | confirm(DecisionNumber)
  | confirm_both(DecisionNumber, DecisionNumber)
  | take_over(DecisionNumber)
  | rename(Name)

pub type Move =
  | by(Person, Deed)
  | by_the_right_person(Deed)  // Otherwise most would be refused.
  | switch_role(Colleague)
  | leave_or_return(Colleague)
  | set_clock_back

pub fn refs_of(ticks: Ticks) -> List<Ref> {
  ticked: List<Ground> = match ticks {
    :one(only) => [only]
    :two(first, second) => [first, second]
    :three(first, second, third) => [first, second, third]
  }

  var refs = List<Ref>()
  for tick in ticked {
    ref = match tick {
      :assumption(number) => a(number)
      :decision(number) => d(number)
    }

    if not refs.has(ref) { refs.push(ref) }
  }

  refs
}

// Each move has words of its own, so that whatever it wrote can be told from the rest.
pub fn statement_of(words: Str, ticks: Ticks) -> Statement {
  Statement { title: words, reasoning: "Because of {words}", grounds: refs_of(ticks) }
}

pub data Said { kind: RemarkKind, note: Text, by: Person }
pub data Version { statement: Statement, note: Text, by: Person }
pub data Confirmed { accepted: List<(Ref, Int)>, note: Text, by: Person }

// An assumption or a decision. `downfall` is who felled or withdrew it, and their note.
pub data Item {
  title: Text,
  author: Person,
  grounds: List<Ref> = [],
  remarks: List<Said> = [],
  open_challenges: List<Text> = [],
  versions: List<Version> = [],
  confirmations: List<Confirmed> = [],
  downfall: (Person, Text)? = none,
  // How many versions each ground had when its author last looked.
  relied_on: Map<Ref, Int> = Map(),
}

pub data Model {
  items: Map<Ref, Item> = Map(),
  names: List<Text> = ["ann", "bo", "cy", "The architect"],
  architects: Set<Person> = Set.of([Person.admin]),
  departed: Set<Person> = Set(),
}

// ## Reading

pub fn Model.name(self, who: Person) -> Text { @names[Int(who)] }

pub fn Model.assumptions(self) -> List<Ref> { @items.keys().filter(it => it.kind is :assumption) }
pub fn Model.decisions(self) -> List<Ref> { @items.keys().filter(it => it.kind is :decision) }

pub fn Model.is_gone(self, ref: Ref) -> Bool { @items[ref].downfall is not none }

pub fn Model.reaches(self, from: Ref, to: Ref) -> Bool {
  from == to or @items[from].grounds.any(ground => @reaches(ground, to))
}

pub fn Model.built_on(self, base: Ref) -> List<Ref> {
  @decisions().filter(it => it != base and @reaches(it, base))
}

pub fn Model.standing(self, ref: Ref) -> Standing {
  if @is_gone(ref) {
    return if ref.kind is :assumption { :fallen } else { :withdrawn }
  }

  if not @items[ref].open_challenges.is_empty() { return :challenged }
  if ref.kind is :assumption { return :holds }
  if @items.keys().any(it => @is_gone(it) and @reaches(ref, it)) { :shaken } else { :stands }
}

pub fn Model.changed_grounds(self, ref: Ref) -> List<Ref> {
  @items[ref].grounds.filter(it => @items[it].versions.size > @items[ref].relied_on[it])
}

pub fn Model.is_to_recheck(self, ref: Ref) -> Bool {
  @standing(ref) is :stands and not @changed_grounds(ref).is_empty()
}

pub fn Model.also_confirm(self, who: Person, ref: Ref) -> List<Ref> {
  if @items[ref].author != who { return [] }
  @decisions().filter(
    other => other != ref
      and @items[other].author == who
      and @is_to_recheck(other)
      and @changed_grounds(other).any(it => @changed_grounds(ref).has(it))
  )
}

pub fn Model.entry(self, ref: Ref) -> Entry {
  item = @items[ref]
  Entry {
    ref,
    title: item.title,
    author: @name(item.author),
    standing: @standing(ref),
    grounds: item.grounds,
    has_changed_ground: not @changed_grounds(ref).is_empty(),
  }
}

// Every way down from an entry, as far as the first thing that's gone.
pub fn Model.chains_from(self, ref: Ref) -> List<List<Ref>> {
  if @is_gone(ref) { return [[ref]] }
  @items[ref].grounds.flat_map(ground => @chains_from(ground).map(rest => [ref] + rest))
}

// ## Writing

pub fn Model.right_person(self, deed: Deed) -> Person {
  match deed {
    :restate(number, _) | :withdraw(number) | :confirm(number) | :confirm_both(number, _) =>
      @items.get(d(number))?.author else :admin
    else => :admin
  }
}

// How the server has to refuse a deed, or none if it has to allow it.
pub fn Model.refusal(self, who: Person, deed: Deed) -> CallErrorKind? {
  if @departed.has(who) { return :signed_out }
  match deed {
    :assume => none
    :challenge(number) | :uphold(number) | :fell(number) => {
      if not @items.has(a(number)) { return :not_found }
      if deed is not :challenge(_) and not @architects.has(who) { return :forbidden }
      if deed is not :uphold(_) and @is_gone(a(number)) { :invalid } else { none }
    }
    :decide(ticks) => @refusal_of_grounds(ticks)
    :restate(number, _) | :withdraw(number) => {
      item = @items.get(d(number)) else return :not_found
      if item.author != who { return :forbidden }
      if @is_gone(d(number)) { return :invalid }
      :restate(_, ticks) = deed else return none
      if @refusal_of_grounds(ticks) is some(kind) { return kind }
      if refs_of(ticks).any(it => @reaches(it, d(number))) { :invalid } else { none }
    }
    :confirm(number) => {
      item = @items.get(d(number)) else return :not_found
      if item.author != who { return :forbidden }
      if @is_to_recheck(d(number)) { none } else { :invalid }
    }
    :confirm_both(first, second) => {
      if not @items.has(d(second)) { return :not_found }
      if @refusal(who, :confirm(first)) is some(kind) { return kind }
      @refusal(who, :confirm(second))
    }
    :take_over(number) => {
      item = @items.get(d(number)) else return :forbidden
      if @departed.has(item.author) and not @is_gone(d(number)) { none } else { :forbidden }
    }
    :rename(name) => if @name(who) != name.name and @names.has(name.name) { :invalid } else { none }
  }
}

fn Model.refusal_of_grounds(self, ticks: Ticks) -> CallErrorKind? {
  for ground in refs_of(ticks) {
    if not @items.has(ground) { return :not_found }
    if @is_gone(ground) { return :invalid }
  }

  none
}

fn Model.versions_of(self, refs: [Ref]) -> Map<Ref, Int> {
  Map.of(refs, it => (it, Int(@items[it].versions.size)))
}

pub fn Model.apply(edit self, who: Person, deed: Deed, words: Str) {
  match deed {
    :assume => @items[a(@assumptions().size + 1)] = Item { title: words, author: who }
    :challenge(number) => {
      @items[a(number)].remarks.push(Said { kind: :challenge, note: words, by: who })
      @items[a(number)].open_challenges.push(words)
    }
    :uphold(number) | :fell(number) => {
      edit item = @items[a(number)]
      kind: RemarkKind = if deed is :fell(_) { :ruled_false } else { :upheld }
      item.remarks.push(Said { kind, note: words, by: who })
      item.open_challenges.clear()
      item.downfall = if deed is :fell(_) { (who, Text(words)) } else { none }
    }
    :decide(ticks) => {
      first = Version { statement: statement_of(words, ticks), note: "", by: who }
      @items[d(@decisions().size + 1)] = Item {
        title: words,
        author: who,
        grounds: refs_of(ticks),
        versions: [first],
        relied_on: @versions_of(refs_of(ticks)),
      }
    }
    :restate(number, ticks) => {
      @items[d(number)].relied_on = @versions_of(refs_of(ticks))
      edit item = @items[d(number)]
      item.title = words
      item.grounds = refs_of(ticks)
      item.versions.push(Version { statement: statement_of(words, ticks), note: words, by: who })
    }
    :withdraw(number) => @items[d(number)].downfall = (who, Text(words))
    :confirm(number) => {
      accepted = @changed_grounds(d(number)).map(it => (it, Int(@items[it].versions.size)))
      @items[d(number)].confirmations.push(Confirmed { accepted, note: words, by: who })
      @items[d(number)].relied_on = @versions_of(@items[d(number)].grounds)
    }
    :confirm_both(first, second) => {
      @apply(who, :confirm(first), words)
      if second != first { @apply(who, :confirm(second), words) }
    }
    :take_over(number) => @items[d(number)].author = who
    :rename(name) => @names[Int(who)] = name.name
  }
}
