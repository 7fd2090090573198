// What a blender means to do with a recipe's whisky before it's bottled.
import time { Date }
import ./blends { Records }

pub type RestDays = Int where 0 <= it <= 3650

// The whisky spends `rest_days` in steel just before it's bottled.
pub data Plan { rest_days: RestDays }

// Returns the first day on which the whisky could be bottled, or none if the calendar ends first.
pub fn Plan.ready_date(self, today: Date) -> Date? { today.plus_days(@rest_days) }

// Returns today's records as they would be if the plan were carried out.
pub fn Plan.carry_out(self, take records: Records) -> Records {
  ready = @ready_date(records.today) else panic("a saved plan is ready before the calendar ends")
  Records { ..records, ready }
}
