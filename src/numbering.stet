// How the saved rows fit together. The code finds a decision's current wording by counting its
// wordings, so a gap in their numbers would hide the latest, or bring back an earlier one.
part of state

pub spec fn State.is_in_order(self) -> Bool {
  is_numbered(@wordings)
    and is_numbered(@remarks)
    and is_numbered(@confirmations)
    and every number: Int {
      (@decisions.row(number) is not none) == (@wordings.row((number, 1)) is not none)
    }
}

pub proof fn an_empty_log_is_in_order() { claim State {}.is_in_order() }

// Nothing is ever removed, so this is above every serial that's been saved.
pub fn State.next_serial(self) -> Int { @wordings.size() + @confirmations.size() + 1 }

pub spec fn State.is_next_serial_highest(self) -> Bool {
  used = @wordings.count_in(:all) + @confirmations.count_in(:all)
  every key: (Int, Int) {
    (if @wordings.row(key) is some(saved) { saved.serial <= used })
      and (if @confirmations.row(key) is some(saved) { saved.serial <= used })
  }
}

pub proof fn an_empty_log_has_no_serial() { claim State {}.is_next_serial_highest() }

// Each entry's rows are numbered from 1 up to their count.
spec fn is_numbered<Row: Copy + Owned>(rows: store.Table<(Int, Int), Row>) -> Bool {
  every number: Int {
    every place: Int {
      (rows.row((number, place)) is not none) == (1 <= place <= rows.count_in(:under(number)))
    }
  }
}

fn is_in_sequence<Row: Copy + Owned>(rows: store.Table<(Int, Int), Row>, key: (Int, Int)) -> Bool {
  1 <= key.1 <= rows.count_under(key.0)
}

// Some of an entry's rows, oldest first. `start` and `end` count from 0, as a slice's do.
fn rows_under<Row: Copy + Owned + Equal>(
  rows: store.Table<(Int, Int), Row>,
  number: Int,
  start: Size,
  end: Size,
) -> List<Row> {
  require start <= end
  claim result.size == end - start
  claim every i in 0..result.size { rows.row((number, start + i + 1)) == result[i] }

  List.filled_by(
    end - start,
    i => rows.get((number, start + i + 1)) else panic("the rows have a gap"),
  )
}
