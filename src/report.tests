import ./fixtures { a_lab, a_sample }
import ./search

test "the summary gives each sample's finish, deadline and time trapped" {
  home = a_lab()
  samples = [Sample { ..a_sample("qubit", 30), owner: "Amara" }, a_sample("film", 2)]
  (summary_text, _) = render(home, samples, search.make_plan(home, samples)).cut_text("\nCALENDAR")
  expect summary_text == """
    Planned 2 of 2 samples, in 1 cooldown.

    COOLDOWNS

    Ada, Thu 1970-01-01 00:00 to Sat 1970-01-03 18:00
      Sample         Finishes              Deadline              Trapped
      qubit (Amara)  Sat 1970-01-03 06:00  Fri 1971-01-01 00:00  12h (limit 2d)
      film           Fri 1970-01-02 02:00  Fri 1971-01-01 00:00  1d 16h (limit 2d)

    """
}
