// Why no reader is trapped in a safe scene, and every reader is in a doomed one.
part of prospect

spec fn is_safe_below(prospects: [Prospect], scene: Size, bound: Int) -> Bool {
  prospects.get(scene) is some(:safe(number)) and number < bound
}

spec fn fits(played: Story, prospects: [Prospect], scene: Size) -> Bool {
  choices = check_meaning.choices_in(played, scene)
  prospect = prospects.get(scene) else return true
  match prospect {
    :safe(number) => (every choice in choices { is_safe_below(prospects, choice.to, number) })
      or any choice in choices {
        choice.when is :always and is_safe_below(prospects, choice.to, number)
      }
    :doomed => (any choice in choices { choice.when is :always })
      and every choice in choices { prospects.get(choice.to) is some(:doomed) }
    :mixed => true
  }
}

spec fn all_fit(played: Story, prospects: [Prospect]) -> Bool {
  every scene in 0..prospects.size { fits(played, prospects, scene) }
}

proof fn hold_for(played: Story, prospects: [Prospect], count: Size) {
  require all_fit(played, prospects)
  claim every reader: Position { is_true_for(played, prospects, reader, count) }

  if count > 0 { hold_for(played, prospects, count - 1) }
}
