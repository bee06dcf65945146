// Why a report misses nothing that the rules allow.
part of report

proof fn nothing_is_missed(
  listed: [Fixture],
  pegs: [Peg],
  clamps: [Clamp],
  setup: Setup,
  limit: Int,
) {
  require has_every_peg(pegs, setup), has_every_clamp(clamps, setup)
  require every choice in choices(pegs, clamps) {
    if choice.holds() { is_kept_or_beaten(choice, listed, limit) }
  }

  claim misses_nothing(listed, setup, limit)

  prove every wanted: Choice {
    if is_allowed(wanted, setup) and wanted.holds() {
      any choice in choices(pegs, clamps) { does_the_same(choice, wanted) }
    }
  } by {
    has_stand_in(pegs, clamps, wanted, setup)
  }

  prove every wanted: Choice {
    every choice: Choice {
      if not wanted.beats(choice) {
        count_as_good(listed, choice) <= count_as_good(listed, wanted)
      }
    }
  } by {
    ranking_is_consistent()
  }
}
