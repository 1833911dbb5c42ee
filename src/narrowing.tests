// What the tests mean when they say that an outlook only narrows.
import ./outlook { Outlook }

// Whether `wider` has every relief, start and longest spell that `narrower` has.
pub fn is_within(narrower: Outlook, wider: Outlook) -> Bool {
  wider.relief.widened(narrower.relief) == wider.relief
    and narrower.start_days.all(day => wider.start_days.has(day))
    and (wider.may_not_start or not narrower.may_not_start)
    and every at, spell in narrower.longest_spells {
      wider.longest_spells[at].widened(spell) == wider.longest_spells[at]
    }
}
