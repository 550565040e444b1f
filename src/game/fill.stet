// The `fill` command. Its ties are decided in filling.stet.
part of game

fn Game.fill(edit self) -> Text {
  claim answers_fill(old self, self, result)

  Round { filled, newly_tied, passed_over } = filling.fill(@design())
  if newly_tied.is_empty() { return view.nothing_to_fill }

  prove newly_tied.has(newly_tied[0])

  // A bobbin is untied, so no break is waiting, and `change` has none to call off.
  prove can_happen(@design(), Break { bobbin: newly_tied[0], fault: :all_ring })
  prove @drill is none

  "{view.fill_report(filled, newly_tied, passed_over)}\n\n{@change(filled)}"
}
