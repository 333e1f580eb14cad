import ./fixtures { a_lab, a_sample, hour, range }
import ./search

test "the summary gives each sample's finish, deadline and time trapped" {
  home = a_lab()
  samples = [Sample { ..a_sample("qubit", 30), owner: "Amara" }, a_sample("film", 2)]
  (summary_text, _) = render(home, samples, search.make_plan(home, samples)).cut_text("\nCALENDAR")
  expect summary_text == """
    Planned 2 of 2 samples, in 1 cooldown.

    COOLDOWNS

    Ada, Thu 1970-01-01 00:00 to Sat 1970-01-03 18:00
      Sample         Finishes              Deadline              Trapped
      qubit (Amara)  Sat 1970-01-03 06:00  Fri 1971-01-01 00:00  12h (limit 2d)
      film           Fri 1970-01-02 02:00  Fri 1971-01-01 00:00  1d 16h (limit 2d)

    """
}

test "a sample that's crowded out by a limit on the field is told that no room was found" {
  home = a_lab()
  samples = [
    Sample { ..a_sample("qubit", 9), max_field_mt: 0, deadline: 40 * hour },
    Sample { ..a_sample("spin", 2), field_mt: range(500, 500), deadline: 40 * hour },
  ]

  expect render(home, samples, search.make_plan(home, samples)).contains("""
    qubit, due Fri 1970-01-02 16:00
      Ada could take it, but no room was found among the other samples before its deadline
    """)
}
