// Why each ranking adds up: in any grouping, a charge belongs to exactly one repair.
part of tally

spec fn has_charge(charges: [Charge], repair: Repair) -> Bool {
  any charge in charges { charge.tonnes > 0 and repair.is_of(charge.limit) }
}

// What a day charged to those of `listed` that are in one grouping.
spec fn charged_in_all(day: Explanation, listed: [Repair], grouping: Grouping) -> Int {
  listed.sum(repair => if repair.grouping() == grouping {
    repairs.charged_to(day, repair)
  } else {
    0
  })
}

proof fn counts_each_tonne_once(day: Explanation, listed: [Repair], grouping: Grouping) {
  require listed.all_distinct(repair => repair)
  require every repair: Repair { listed.has(repair) == (repairs.charged_to(day, repair) > 0) }

  claim charged_in_all(day, listed, grouping) == day.balance.explained

  prove every slice in day.slices {
    slice.charges.sum(charge => charge.tonnes)
      == listed.sum(repair => if repair.grouping() == grouping {
        repairs.charged_in(slice, repair)
      } else {
        0
      })
  } by {
    counts_a_slice_once(slice, listed, grouping)
  }

  sum_by_rows_or_columns(
    listed,
    day.slices,
    (repair, slice) => if repair.grouping() == grouping {
      repairs.charged_in(slice, repair)
    } else {
      0
    },
    repair => if repair.grouping() == grouping { repairs.charged_to(day, repair) } else { 0 },
    slice => slice.charges.sum(charge => charge.tonnes),
  )
}

proof fn counts_a_slice_once(slice: ChargedSlice, listed: [Repair], grouping: Grouping) {
  require listed.all_distinct(repair => repair)
  require every repair: Repair {
    if has_charge(slice.charges, repair) { listed.has(repair) }
  }

  claim slice.charges.sum(charge => charge.tonnes)
    == listed.sum(repair => if repair.grouping() == grouping {
      repairs.charged_in(slice, repair)
    } else {
      0
    })

  prove every charge in slice.charges {
    charge.tonnes == listed.sum(repair => share(charge, repair, grouping))
  } by {
    counts_a_charge_once(charge, listed, grouping)
  }

  sum_by_rows_or_columns(
    listed,
    slice.charges,
    (repair, charge) => share(charge, repair, grouping),
    repair => if repair.grouping() == grouping { repairs.charged_in(slice, repair) } else { 0 },
    charge => charge.tonnes,
  )
}

spec fn share(charge: Charge, repair: Repair, grouping: Grouping) -> Int {
  if repair.grouping() == grouping and repair.is_of(charge.limit) { charge.tonnes } else { 0 }
}

spec fn owner(charge: Charge, grouping: Grouping) -> Repair {
  claim result.is_of(charge.limit)

  match grouping {
    :equipment => :equipment(charge.limit.equipment_id)
    :cause => :cause(charge.limit.cause_id)
    :both => :both(charge.limit.equipment_id, charge.limit.cause_id)
  }
}

proof fn counts_a_charge_once(charge: Charge, listed: [Repair], grouping: Grouping) {
  require listed.all_distinct(repair => repair)
  claim listed.sum(repair => share(charge, repair, grouping))
    == if listed.has(owner(charge, grouping)) { Int(charge.tonnes) } else { 0 }

  if listed.size > 0 {
    counts_a_charge_once(charge, listed[..listed.size - 1], grouping)
  }
}
