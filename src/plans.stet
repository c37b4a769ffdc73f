// What a run is to play.
import time { Date }
import ./networks { Faults }
import ./places { CountyCount }
import ./scripts { Script }

const usual_first_day = Date.of(2027, 3, 1) else panic("it's a date")

pub data Plan {
  seed: Int,
  counties: CountyCount,
  days: u16,
  forms_per_day: u16,
  crashes_per_day: u16,
  faults: Faults,
  is_traced: Bool = false,
  first_day: Date = usual_first_day,
  script: Script? = none,
}

// Plays the script's days and forms in place of the plan's.
pub fn Plan.with_script(self, script: Script) -> Plan {
  (first_day, last_day) = script.span() else return Plan { ..self, days: 0, script }
  days = u16(time.days_between(first_day, last_day) + 1)
  Plan { ..self, first_day, days, forms_per_day: 0, script }
}
