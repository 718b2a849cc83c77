import ./sketch { sketch }

test "a form gives back its piece, and nothing if a field is blank" (seed: u16) {
  for piece in sketch(seed, most_columns: 2, most_steps: 72).plan.pieces {
    expect form_of(piece).applied_to(piece) == piece
    for i in 0..form_of(piece).numbers.size {
      var form = form_of(piece)
      form.numbers[i].value = none
      expect form.applied_to(piece) is none
    }
  }
}
