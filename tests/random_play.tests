// Plays made-up mods on the model, on a world that converts late, and on one that converts at once.
import outlive { Kind, Mod, Object, Op, Routine, Value, World }
import random { Rng }
import ./model { Change, Conversion, Form, Model, ModelField, ModelMod, fields_after, value_of }
import ./village { look, spawn, write }

table code_of(conversion: Conversion) -> List<Op> {
  :halve                 => [:input, :push(:int(2)), :divide]
  :triple                => [:input, :push(:int(3)), :multiply]
  :seven                 => [:push(:int(7))]
  :widen or :parse_float => [:input, :to_float]
  :spell or :print       => [:input, :to_text]
  :cut or :parse         => [:input, :to_int]
  :quarter               => [:input, :push(:float(4.0)), :divide]
  :append_one            => [:input, :push(:text("1")), :join]
  :nine                  => [:push(:text("9"))]
}

fn routine(conversion: Conversion, input: Op = :input) -> Routine {
  otherwise: Value = match conversion.to {
    :int => :int(-1)
    :float => :float(-1.0)
    else => :text("")
  }

  Routine(code_of(conversion).map(op => if op is :input { input } else { op }), otherwise)
}

fn pick<T: Copy + Owned>(edit rng: Rng, items: [T]) -> T { items[rng.below(items.size)] }

// There are few values, so that a field is often set back to one that it had.
fn some_value(edit rng: Rng, kind: Kind) -> Value {
  match kind {
    :int => :int(rng.below(9))
    :float => :float(F64(rng.below(17)) / 2.0)
    else => :text(pick(edit rng, ["3", "9", "2.5", "orc"]))
  }
}

pub data Game {
  model: Model,
  kinds: List<Kind>,
  late: World,
  at_once: World,
  objects: List<Object>,
}

fn Game.kind_of(self, form: Form) -> Kind {
  if form.retypes.last() is some((forward, _)) { forward.to } else { @kinds[form.field] }
}

fn Game.new() -> Game {
  var world = World()
  fields: List<(Str, Value)> = [("a", :int(5)), ("b", :float(2.5)), ("c", :text("4"))]
  _ = world.define("Thing", fields)
  changes = List.filled_by(3, at => Change.add(at, fields[at].0, :constant(fields[at].1)))
  model = Model { mods: [ModelMod { needs: Set(), changes }], on: Set.of([0]) }
  Game { model, kinds: [:int, :float, :text], late: world, at_once: world, objects: [] }
}

fn Game.invent_mod(edit self, edit rng: Rng) {
  var mod = Mod("{@model.mods.size}"), needs = Set.of([0])
  for other in 1..@model.mods.size {
    more = needs.union(@model.mods[other].needs).union(Set.of([other]))
    if rng.chance(0.25) and @model.allows(more) {
      needs = more
      mod.needs("{other}")
    }
  }

  var changes = List<Change>(), named = Set<Int>()
  for _ in 0..rng.between(1, 3) {
    fields = fields_after(@model.changes(needs) + changes).values()
    field = pick(edit rng, fields)
    kind = @kind_of(field.form)
    forward = pick(edit rng, Conversion.all.filter(conversion => conversion.from == kind))
    name = pick(edit rng, ["a", "b", "d", "e", "f", "g", "h", "i"])
    is_free = fields.all(other => other.name() != name)
    choice = rng.below(6)
    if choice < 2 and is_free {
      value = some_value(edit rng, forward.to)
      first = if choice == 0 {
        Routine.constant(value)
      } else {
        routine(forward, :field(field.name()))
      }

      mod.add("Thing", name, first)
      changes.push(
        :add(
          @kinds.size,
          name,
          if choice == 0 { :constant(value) } else { :derived(field.form, forward) },
        )
      )
      named.add(@kinds.size)
      @kinds.push(forward.to)
    } else if choice == 2 and is_free and not named.has(field.form.field) {
      mod.rename("Thing", field.name(), name)
      changes.push(:rename(field.form.field, field.names + [copy name]))
      named.add(field.form.field)
    } else {
      back = pick(edit rng, Conversion.all.filter(way => way.from == forward.to and way.to == kind))
      mod.retype("Thing", field.name(), routine(forward), routine(back))
      changes.push(:retype(field.form.then(forward, back)))
    }
  }

  @model.mods.push(ModelMod { needs, changes })
  @late.install(mod)
  @at_once.install(mod)
}

// Returns false if the switch is refused.
fn toggle(edit world: World, mod: Int) -> Bool {
  {
    if world.is_on("{mod}") { world.switch_off("{mod}") } else { world.switch_on("{mod}") }
  } catch _ {
    return false
  }

  true
}

fn Game.fields(self) -> List<ModelField> { fields_after(@model.changes(@model.on)).values() }

fn Game.compare(edit self, at: Size) {
  for field in @fields() {
    expected = value_of(@model.objects[at], field.form)
    expect look(edit @late, @objects[at], field.name()) == expected
    expect look(edit @at_once, @objects[at], field.name()) == expected
  }
}

fn Game.step(edit self, edit rng: Rng, switch_chance: F64) {
  if rng.chance(switch_chance) {
    mod = rng.between(1, @model.mods.size - 1)
    is_allowed = @model.toggle(mod)
    expect toggle(edit @late, mod) == is_allowed and toggle(edit @at_once, mod) == is_allowed
    _ = @at_once.catch_up()
    expect @at_once.outdated_count() == 0
    return
  }

  choice = if @objects.size < 3 { 0 } else { rng.below(12) }
  at = rng.below(max(@objects.size, 1))
  match choice {
    0 => {
      @model.spawn()
      @objects.push(spawn(edit @late, "Thing"))
      expect spawn(edit @at_once, "Thing") == @objects.last()
    }
    1 => {
      _ = @model.objects.swap_remove(at)
      object = @objects.swap_remove(at)
      expect @late.remove(object) and @at_once.remove(object)
    }
    2 => if @model.mods.size < 10 { @invent_mod(edit rng) }
    3 => _ = @late.catch_up(1)
    4 | 5 => @compare(at)
    else => {
      field = pick(edit rng, @fields())
      value = some_value(edit rng, @kind_of(field.form))
      @model.objects[at][field.form] = value
      write(edit @late, @objects[at], field.name(), value)
      write(edit @at_once, @objects[at], field.name(), value)
    }
  }
}

pub fn play(seed: u64) -> Game {
  var game = Game(), rng = random.new(seed)
  for _ in 0..5 { game.invent_mod(edit rng) }
  switch_chance = pick(edit rng, [0.3, 0.6, 0.85])
  for _ in 0..150 { game.step(edit rng, switch_chance) }
  game
}

test "converting late gives the same fields as converting at once" (seed: u64) {
  var game = play(seed)
  class = game.late.class("Thing") else panic("no class")
  expect game.late.field_names(class) == game.fields().map(field => copy field.name())
  for at in 0..game.objects.size { game.compare(at) }
}

fn snapshot(edit world: World, objects: [Object]) -> List<(Text, Value?)> {
  names = world.field_names(world.class("Thing") else panic("no class"))
  objects.flat_map(object => names.map(name => (copy name, look(edit world, object, name))))
}

// This one has no use for the model, so it doesn't share any mistake in the rules for a retype.
test "any switches that end with the same mods on give back every field exactly" (seed: u64) {
  Game { late, objects, model, .. } = play(seed)
  var world = copy late, untouched = copy late, rng = random.new(seed), done = List<Int>()
  before = snapshot(edit untouched, objects)
  for _ in 0..12 {
    mod = rng.between(1, model.mods.size - 1)
    if toggle(edit world, mod) { done.push(mod) }
    _ = world.catch_up(rng.below(4))
  }

  for mod in reverse done { expect toggle(edit world, mod) }
  expect snapshot(edit world, objects) == before
}
