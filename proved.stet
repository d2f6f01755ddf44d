// Laws about the package's public calls. This module is only here for its proofs.
//
// Each file in laws/ has the laws on one subject, with the definitions that they're written in. A
// law promises its `claim` lines wherever its `require` lines hold. The lines after those are its
// proof, and the lemmas that they cite are in laws/proofs/ and core/proofs/.

// The same line in daterules.stet doesn't reach this file, since nothing imports it.
must be proved

part laws/steps, laws/working_days, laws/chains, laws/strict, laws/names
part laws/proofs/rules, laws/proofs/strict, laws/proofs/names

import time { Date }
import ./core/calendar
import ./core/meaning
import ./core/step { calendar_of, has_holidays }
import ./core/strict
import ./core/working { exact_is_working, exact_lists, exact_number, is_listed_year }
import ./daterules { DayOffset, MonthOffset, Period, Rule, Step, Weekday, WorkingCalendar }
