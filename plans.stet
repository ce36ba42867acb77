// A plan makes an object's row for a layout.
import ./machine { link }
import ./schema { Column }
import ./texts { Texts }

internal type Plan {
  // The new row, with the constants filled in.
  template: List<Int>,
  // The texts among those constants, which gain a holder with each row.
  shared_texts: List<Int> = [],
}

// Plans a row that has these columns, in this order.
internal fn Plan.new(columns: [Column], to: [Size], edit texts: Texts) -> Plan {
  var plan = Plan { template: List.filled(to.size, 0) }
  for slot, column in to {
    first = link(columns[column].first, _ => 0, edit texts)
    word = first.constant() else panic("a class's own fields start as constants")
    plan.template[slot] = word
    if columns[column].kind == :text { plan.shared_texts.push(word) }
  }

  plan
}

// Carries out plans. It keeps its scratch space, so that a row doesn't need an allocation.
internal type Converter { internal readonly row: List<Int> = [] }

internal fn Converter.new() -> Converter { Converter {} }

// Leaves the new row in `row`.
internal fn Converter.run(edit self, plan: Plan, edit texts: Texts) {
  @row.clear()
  @row.extend(plan.template)
  for id in plan.shared_texts { texts.retain(id) }
}
