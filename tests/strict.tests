import daterules { Rule, Step }
import ./generated { Run, Trial }
import ./helpers { date, date_or_none }
import ./model
import ./named_calendars { closed_on, london, london_with, plain }

fn strictly(start: Str, steps: List<Step>) -> Text {
  date_or_none(Rule(steps).apply_strictly(date(start)))
}

test "Good Friday of a year that isn't listed is refused, and not taken for a working day" {
  expect strictly("2028-04-13", [:working_days(1, london())]) == "none"
  expect Rule([:working_days(1, london())]).apply(date("2028-04-13")) == date("2028-04-14")
}

// January 1, 2028 is a Saturday.
test strictly {
  "2028-04-13", [:working_days(1, london_with(["2028-04-14", "2028-04-17"]))] => "2028-04-18"
  "2028-04-13", [:working_days(1, london_with(["2028-01-01"]))]               => "none"
  "2028-04-13", [:working_days(1, london_with(["2029-01-01"]))]               => "2028-04-14"
  "2028-04-13", [:working_days(1, plain())]                                   => "2028-04-14"
  "2028-04-13", [:working_days(1, closed_on("Weekend", ["2000-01-01"]))]      => "2028-04-14"
}

test strictly {
  "2027-12-30", [:working_days(1, london())]                              => "2027-12-31"
  "2027-12-31", [:working_days(1, london())]                              => "none"
  "2026-12-31", [:working_days(1, london())]                              => "none"
  "2027-01-01", [:preceding(london())]                                    => "none"
  "2027-12-31", [:working_days(1, london()), :working_days(-1, london())] => "none"
  "2027-11-30", [:months_end_to_end(1, london())]                         => "2027-12-31"
  "2027-12-31", [:months_end_to_end(1, london())]                         => "none"
}

// Only a working-day step has to be in listed years, and only in those of its own calendar.
test strictly {
  "2026-12-02", [:days(30), :following(london())]                 => "2027-01-04"
  "2027-12-25", [:following(london()), :days(30)]                 => "2028-01-28"
  "2027-12-31", [:following(london()), :working_days(1, plain())] => "2028-01-03"
  "2027-12-31", [:working_days(1, plain()), :following(london())] => "none"
}

test "rules that are the same may be refused on different dates" {
  // compare.tests shows that they're the same.
  expect strictly("2027-12-31", [:working_days(1, london()), :working_days(-1, london())]) == "none"
  expect strictly("2027-12-31", [:preceding(london())]) == "2027-12-31"
}

test "a month back, end to end, has to land in a listed year" {
  back: List<Step> = [:months_end_to_end(-1, london())]
  expect strictly("2027-02-26", back) == "2027-01-29"
  expect strictly("2027-01-29", back) == "none"
  expect Rule(back).apply(date("2027-01-29")) == date("2026-12-31")
}

test "modified following may look past the last listed year, since it turns back anyway" {
  expect strictly("2027-12-31", [:modified_following(london_with(["2027-12-31"]))]) == "2027-12-30"
}

test "only a calendar without holidays lists the years outside 0 to 9999" {
  expect strictly("9999-12-31", [:days(1), :following(plain()), :days(-3)]) == "9999-12-31"
  expect strictly("9999-12-31", [:working_days(1, plain())]) == "none"

  ends = closed_on("Ends", ["0000-01-03", "9999-12-30"])
  expect strictly("9999-12-31", [:days(1), :following(ends), :days(-3)]) == "none"
  expect strictly("0000-01-01", [:preceding(ends), :days(1)]) == "none"
  expect strictly("0000-01-01", [:months(-48_000), :months(48_000), :following(ends)])
    == "0000-01-04"
}

test "a strict date stays right whatever holidays are added outside the listed years" (
  trial: Trial,
  added: List<Run>,
) {
  rule = trial.rule()
  extended = trial.rule_with(added)
  for start in trial.starts() {
    end = rule.apply_strictly(start) else continue
    expect rule.apply(start) == end
    expect extended.apply(start) == end and extended.apply_strictly(start) == end
  }
}

test "the model refuses the same dates, before and after simplifying" (trial: Trial) {
  rule = trial.rule()
  shorter = rule.simplified()
  for start in trial.starts() {
    end = model.apply_strictly(rule, start, (calendar, year) => trial.lists(calendar, year))
    expect rule.apply_strictly(start) == end and shorter.apply_strictly(start) == end
  }
}
