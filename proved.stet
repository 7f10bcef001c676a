// Proves the rules that compare two calls, in the parts that are named at the end. A rule about one
// call is claimed on its function or its type. This is where to look for each rule of NOTES.md:
// - 1 to 4, 6, 7, 9, 10 and the marks in 5: `Baseline`, `capped` and `uncapped` in baseline.stet.
// - 11, 13 and the marks in 5: `Statement`, `Line`, `Paid` and each season's `settle`.
// - 8 and 12: proofs/cutting_power.stet.
// - 14, 15 and a lost quarter in 7: proofs/like_meters.stet.
// - 16, 17 and the ban in 5: the scripts in test/, since no claim can state them.
//
// Users can import this module, though it has nothing to run. It names the uncapped calls, so the
// ban refuses it, and no other module of the package may import it.

must be proved

import time { Date, epoch_day }
import ./baseline {
  Baseline, Calendar, Cap, Event, Hour, Hours, Meter, Problem, QuarterReading, Reading,
}
import ./season { Line, PricedEvent, Statement }
import ./src/line
import ./src/meter { have_conflict, quarter_sum }
import ./src/ranking { are_highest }
import ./src/schedule
import ./src/statement { Basis, are_lines_for, is_too_large }
import ./uncapped_season

part proofs/cutting_power, proofs/cutting_power_lemmas
part proofs/like_meters, proofs/like_meters_lemmas
