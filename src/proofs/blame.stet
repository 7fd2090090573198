// The proof that what holds back the listed components holds back all of a recipe's whisky.
part of assessments

proof fn the_blend_meets(blend: Blend, records: Records) {
  require blend.stands_for(records)
  claim every need: Need {
    every on: Date {
      if on >= records.ready {
        is_met(need, records, on)
          == all_meet(blend.maturities, need, records.rules, records.days_until(on))
      }
    }
  }
}

proof fn blame_carries_over(
  shown: HeldBack,
  holdup: Holdup,
  label: Label,
  blend: Blend,
  records: Records,
) {
  require blend.stands_for(records), holdup.component < blend.components.size

  spec blamed = blend.maturities[holdup.component]

  require shown.on_label.need(label, records.rules) == holdup.need
  require records.shows(shown.component, blend.components[holdup.component], blend.on)
  require not meets(blamed, holdup.need, records.rules, blend.ahead)
  require is_slowest(blamed, blend.maturities, holdup.need, records.rules)
  require is_reason(shown.reason, blamed, holdup.need)
  require is_first_date(shown.qualifies_on, blamed, holdup.need, records.rules, records.ready)

  claim shown.is_right(label, records, blend.on)

  prove every date: Date {
    if date >= records.ready {
      is_met(holdup.need, records, date)
        == meets(blamed, holdup.need, records.rules, records.days_until(date))
    }
  } by {
    the_blend_meets(blend, records)
    time.epoch_day_round_trip(date)
  }
}
