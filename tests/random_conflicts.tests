// Crowds made-up mods onto two fields, with so few changes to choose from that they often repeat
// one another's.
import outlive { Conflict, Field, Mod, Op, Refusal, Routine, World }
import random { Rng }
import /support/shortcuts { class_named, creature_field, toggle, try_toggle }
import ./model { Change, Form, Model, ModelMod, are_rivals, fields_after }

data Crowd { model: Model, world: World }

fn Crowd.new(edit rng: Rng) -> Crowd {
  var world = World()
  hero = world.spawn(world.define("Creature", [("0", :int(9)), ("1", :int(9))]))
  changes = List.filled_by(2, field => {
    Change.add(Form { class: "Creature", field }, "{field}", :constant(:int(9)))
  })

  model = Model { mods: [ModelMod { needs: Set(), changes }], on: Set.of([0]), hero }
  var crowd = Crowd { model, world }
  for _ in 0..8 { crowd.invent_mod(edit rng) }
  crowd
}

fn scaling(op: Op, by: Int) -> Routine { Routine([:input, :push(:int(by)), op], :int(-1)) }

fn Crowd.invent_mod(edit self, edit rng: Rng) {
  var mod = Mod("{@model.mods.size}"), needs = Set.of([0]), changes = List<Change>()
  for other in 1..@model.mods.size {
    more = needs.union(@model.mods[other].needs).union(Set.of([other]))
    if rng.chance(0.25) and @model.allows(more) {
      needs = more
      mod.needs("{other}")
    }
  }

  for id, field in fields_after(@model.changes(needs)) {
    var form = copy field.form
    while rng.chance(0.35) {
      is_usual = rng.chance(0.85)
      halve = scaling(:divide, 2)
      mod.retype(
        "Creature",
        field.name(),
        if is_usual { halve } else { scaling(:multiply, 3) },
        halve,
      )
      form = form.then(if is_usual { :halve } else { :triple }, :halve)
      changes.push(:retype(form))
    }

    // Each of a field's names starts with its number.
    name = if rng.chance(0.85) { "{field.name()}a" } else { "{id}" }
    if rng.chance(0.35) and name != field.name() {
      mod.rename("Creature", field.name(), name)
      changes.push(:rename(id, field.names + [name]))
    }
  }

  @model.mods.push(ModelMod { needs, changes })
  @world.install(mod)
}

test "a switch is refused when the model's is, and names two mods that really clash" (seed: u64) {
  var rng = random.new(seed), crowd = Crowd(edit rng)
  for _ in 0..40 {
    mod = rng.between(1, 8)
    var refusal: Refusal? = none
    toggle(edit crowd.world, "{mod}") catch e { refusal = e }
    expect (refusal is none) == crowd.model.toggle(mod)
    some(:conflict(Conflict { name, first, second, clash })) = refusal else continue

    // They still clash if they make no changes but those that the refusal is about.
    field = try name.field[..1].to_int()
    named: Change = if clash == :renames {
      :rename(field, [])
    } else {
      :retype(Form { class: name.class, field })
    }

    var model = copy crowd.model
    for edit other in model.mods { other.changes.retain(change => are_rivals(change, named)) }
    expect clash != :same_name and model.clash(try first.to_int(), try second.to_int())
  }
}

fn name_of(world: World, id: Int) -> Text { world.field_names(class_named(world, "Creature"))[id] }

fn field_of(world: World, id: Int) -> Field { creature_field(world, name_of(world, id)) }

// This one is about the harm, and doesn't ask which switches should be refused.
test "a mod's scripts find a field as it left it, unless a mod that needs it goes on" (seed: u64) {
  var rng = random.new(seed), crowd = Crowd(edit rng)
  mods = copy crowd.model.mods
  alone = List.filled_by(mods.size, mod => {
    var world = copy crowd.world
    for other in 1..=mod {
      if other == mod or mods[mod].needs.has(other) { world.switch_on("{other}") }
    }

    world
  })

  for _ in 0..40 {
    _ = try_toggle(edit crowd.world, "{rng.between(1, 8)}")
    on = List.filled_by(mods.size, mod => mod).filter(mod => crowd.world.is_on("{mod}"))
    for mod in on {
      later = on.filter(other => mods[other].needs.has(mod)).flat_map(other => mods[other].changes)
      for change in mods[mod].changes {
        if later.any(other => are_rivals(change, other)) { continue }
        match change {
          :rename(id, _) => expect name_of(crowd.world, id) == name_of(alone[mod], id)
          :retype(form) =>
            expect field_of(crowd.world, form.field) == field_of(alone[mod], form.field)
          :add(_, _, _) => {}
        }
      }
    }
  }
}
