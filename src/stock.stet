// How much a vessel holds, and the rules for pouring into it and drawing from it.
import time { Date }

// Litres of pure alcohol, which neither water nor blending changes.
pub type Litres = Decimal(3)
pub type Held = Litres where it >= 0
pub type Moved = Litres where it > 0

// A lot is all that a vessel holds from one time that it's empty to the next. Each vessel numbers
// its own. Whisky is traced by lot and not by vessel, so a refill can't be mistaken for what came
// before.
pub data Stock { litres: Held, lot: Int, moved_on: Date? }

pub const unused = Stock { litres: 0, lot: 0, moved_on: none }

pub type Refusal = out_of_order | not_enough | large_write_off

fn Stock.has_moved_after(self, date: Date) -> Bool { @moved_on is some(last) and last > date }

pub fn Stock.can_supply(self, litres: Held) -> Bool { @litres > 0 and @litres >= litres }

pub fn Stock.after_pour(self, litres: Moved, date: Date) -> Stock {
  claim fails == (@moved_on is some(last) and last > date)
  claim if succeeds {
    result.litres == @litres + litres and result.moved_on == date
  }

  // Whatever is left in the vessel, however little, is mixed with what's poured in.
  claim if succeeds {
    if @litres > 0 { result.lot == @lot } else { result.lot > @lot }
  }

  if @has_moved_after(date) { fail Refusal.out_of_order }
  Stock { litres: @litres + litres, lot: if @litres > 0 { @lot } else { @lot + 1 }, moved_on: date }
}

// A cask gives up less than went in, so staff say when a draw `empties` it. The rest is written
// off.
pub fn Stock.after_draw(self, litres: Held, empties: Bool, date: Date) -> Stock {
  claim fails == ((@moved_on is some(last) and last > date) or @litres == 0 or litres > @litres)
  claim if succeeds { result.lot == @lot and result.moved_on == date }
  claim if succeeds {
    result.litres == if empties { 0 } else { @litres - litres }
  }

  if @has_moved_after(date) { fail Refusal.out_of_order }
  if not @can_supply(litres) { fail Refusal.not_enough }
  Stock { litres: if empties { 0 } else { @litres - litres }, lot: @lot, moved_on: date }
}

// Such a draw is more likely a sample that was said to empty its vessel by mistake.
pub fn Stock.is_large_write_off(self, litres: Held, empties: Bool) -> Bool {
  empties and litres > 0 and litres * 10 < @litres
}
