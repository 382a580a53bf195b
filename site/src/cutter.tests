test "a cut can be closed by using every half, and is finer if its edges slide" {
  set_time_limit(120s)
  row_count = each(5, 7, 9)
  for seed in 0..12 {
    made = make(row_count, seed)
    expect made.rows.size == row_count

    var straight_scar = 0
    for at, row in made.rows {
      expect 2 <= row.beginning.size <= 4 and 2 <= row.ending.size <= 4
      expect is_fresh(row, made.rows[..at])
      across = finest.shortest(made.gap, at, at) else panic("row {at} has no word")
      straight_scar += across.letters.size
    }

    expect 0 < count_letters(made.finest) < straight_scar
  }
}

expect not is_fresh(Row { beginning: "gr", ending: "rape" }, [])
expect cut_up("needle", 3, 2) == Row { beginning: "nee", ending: "le" }

// A cut takes at least one letter out of each word.
expect cut_up("carpet", 3, 3) is none
