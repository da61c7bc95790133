// Why unused boards can be counted by their standard forms.
part of forecast

proof fn repeats_are_used_together(a: Board, b: Board, entries: Schedule) {
  claim is_repeat(a, b) == (standard_form(a) == standard_form(b))
  claim if is_repeat(a, b) { is_unused(a, entries) == is_unused(b, entries) }

  same_form_means_repeat(a, b)
  prove every _, puzzle in entries {
    if is_repeat(a, b) { is_repeat(a, puzzle.board) == is_repeat(b, puzzle.board) }
  }
}
