// Everyone's name. No account may take one that looks like another's.
part of state

// The index isn't unique, or a server wouldn't start if two people already shared a name.
data NameIndexes { look: store.Index<Text> }

NameIndexes is store.Indexes<Text, UserName> {
  fn add_keys(edit self, _user_id: Text, name: UserName) { @look.add(naming.look_of(name)) }
}

pub fn State.saved_name(self, user_id: Str) -> UserName? { @names.get(user_id) }

// The name that readers see. Those who shared one before that was refused are numbered.
pub fn State.name_of(self, user_id: Str) -> Text {
  name = @names.get(user_id) else return ""
  namesakes = @ids_named(name)
  if namesakes.size > 1 and namesakes.find(user_id) is some(at) {
    return "{name} ({at + 1} of {namesakes.size} with this name)"
  }

  name
}

// By user id. A look is too slow to work out again for each entry in the log.
pub fn State.all_names(self) -> Map<Text, Text> {
  Map.of(@names.all().keys(), user_id => (user_id, @name_of(user_id)))
}

pub fn State.set_name(edit self, user_id: Str, name: UserName) {
  if not naming.is_plain(name) {
    fail calls.invalid(
      "Write the name in plain letters, with one alphabet to a word.",
      field: "name",
    )
  }

  @names.put(user_id, name)
  if @count_named(name) > 1 or @is_shown_for_another(user_id, name) {
    fail calls.invalid(
      "That looks like someone else's name. Add a surname or an initial.",
      field: "name",
    )
  }
}

// For an account that has to be added, whoever else has its name.
pub fn State.add_name_or_number(edit self, user_id: Str, name: UserName) {
  var free: UserName = name, number = 1
  while @count_named(free) > 0 {
    number += 1
    free = "{name} {number}"
  }

  @names.insert(user_id, free)
}

pub fn State.remove_name(edit self, user_id: Str) { @names.remove(user_id) }

fn State.count_named(self, name: Str) -> Int {
  @names.count_by(it => it.look, naming.look_of(name))
}

// Namesakes aren't shown by the name that they saved.
fn State.is_shown_for_another(self, user_id: Str, name: Str) -> Bool {
  look = naming.look_of(name)
  @all_names().any((other_id, shown) => other_id != user_id and naming.look_of(shown) == look)
}

fn State.ids_named(self, name: Str) -> List<Text> {
  @names.all_with_key(it => it.look, naming.look_of(name)).keys()
}
