// The plan that's open, and all that's worked out from it.
import locale
import storage
import time { Date }
import ./example { example }
import ./rules/outlook { Outlook }
import ./rules/plan { Plan }

fn local_today() -> Date { locale.local_date(Clock.now()) else time.date(Clock.now()) }

pub var today = local_today()
var first_plan = example(local_today())

live store = storage.slot("plan", @first_plan)

pub live plan: Plan = @store.value
pub live outlook = Outlook.of(@plan)
pub live switches = @outlook.switches(@plan.products, @today)
pub live forecast = @outlook.forecast(@switches)

// A board may be left open overnight.
task follow_calendar {
  loop {
    await sleep(1m)
    @today = local_today()
  }
}
