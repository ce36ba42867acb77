// Plays on several classes, with every kind of field and values of every size, beside a plain world
// that keeps each object as a Map and converts them all at every switch. random_play.tests has the
// harder mods.
import outlive { AccessError, Field, Kind, Mod, Object, Op, Routine, Value, World }
import random { Rng }
import /support/shortcuts { class_named, field_named, spawn }

const classes = ["Ant", "Bee", "Cat"]

const ints = [0, -1, 7, (1 << 31) - 1, 1 << 31, -(1 << 31), Int.max_value(), Int.min_value()]

// One mod, which does one thing to one class. The game's fields are named for their kinds.
type Effect = constant(Value) | twin(Kind) | label | refers_to(Value)

data Rule { class: Text, effect: Effect, is_on: Bool = false }

data Plain { object: Object, class: Text, values: Map<Text, Value>, is_outdated: Bool = false }

type Game {
  rng: Rng,
  world: World = World(),
  starts: Map<Text, Map<Text, Value>> = Map(),
  rules: List<Rule> = [],
  objects: List<Plain> = [],
  gone: List<Object> = [],
}

fn Game.any_value(edit self, kind: Kind) -> Value {
  known = @objects.map(plain => plain.object) + @gone
  match kind {
    :int => :int(ints[@rng.below(ints.size)])
    :float => :float(F64(@rng.below(9) - 4) * 1.1)
    :bool => :bool(@rng.chance(0.5))
    :text => :text("né".repeat([0, 1, 2, 30][@rng.below(4)]))
    :object => :object(known.get(@rng.below(known.size + 2)))
  }
}

fn Game.any_kind(edit self) -> Kind { Kind.all[@rng.below(Kind.all.size)] }

fn Game.any_class(edit self) -> Str { classes[@rng.below(classes.size)] }

fn Game.new(seed: u64) -> Game {
  var game = Game { rng: random.new(seed) }
  for class in classes {
    fields = Kind.all.map(kind => (kind.name, game.any_value(kind)))
    _ = game.world.define(class, fields)
    game.starts[class] = Map.of(fields, ((name, value)) => (copy name, value))
    game.spawn(class)
  }

  game
}

fn Game.install(edit self) {
  name = "{@rules.size}"
  kind = @any_kind()
  var mod = Mod(name), rule = Rule { class: @any_class(), effect: :label }
  match @rng.below(5) {
    0 | 1 => {
      value = @any_value(kind)
      mod.add(rule.class, name, Routine.constant(value))
      rule.effect = :constant(value)
    }
    2 => {
      mod.add(rule.class, name, Routine([:field(kind.name)], @any_value(kind)))
      rule.effect = :twin(kind)
    }
    3 => {
      code: List<Op> = [:field("text"), :field("int"), :to_text, :join, :field("text"), :join]
      mod.add(rule.class, name, Routine(code, :text("")))
    }
    else => {
      other = @any_value(:object)
      mod.add(rule.class, name, Routine([:field("object"), :push(other), :equal], :bool(false)))
      rule.effect = :refers_to(other)
    }
  }

  @world.install(mod)
  @rules.push(rule)
}

fn Plain.meet(edit self, name: Str, rule: Rule) {
  if @values.has(name) { return }
  @values[name] = match rule.effect {
    :constant(value) => value
    :twin(kind) => @value(kind.name)
    :label => match (@value("text"), @value("int")) {
      (:text(text), :int(number)) => :text("{text}{number}{text}")
      else => panic("a field has the wrong kind")
    }
    :refers_to(other) => :bool(@value("object") == other)
  }
}

fn Plain.value(self, name: Str) -> Value { @values.get(name) else panic("no such field") }

fn Game.toggle(edit self, mod: Int) {
  edit rule = @rules[mod]
  rule.is_on = not rule.is_on
  if rule.is_on { @world.switch_on("{mod}") } else { @world.switch_off("{mod}") }
  for edit plain in @objects {
    if plain.class != rule.class { continue }
    plain.meet("{mod}", rule)
    plain.is_outdated = true
  }
}

fn Game.spawn(edit self, class: Str) {
  values = @starts.get(class) else panic("no such class")
  var plain = Plain { object: spawn(edit @world, class), class, values }
  for mod, rule in @rules {
    if rule.is_on and rule.class == class { plain.meet("{mod}", rule) }
  }

  @objects.push(plain)
}

fn Game.fields(self, name: Str) -> List<(Text, Field)> {
  class = class_named(@world, name)
  @world.field_names(class).map(field => (field, field_named(@world, class, field)))
}

// Reads or writes a field, which may be the wrong class's.
fn Game.touch(edit self, at: Int) {
  class = if @rng.chance(0.9) { copy @objects[at].class } else { copy @any_class() }
  fields = @fields(class)
  (name, field) = fields[@rng.below(fields.size)]
  value = @any_value(field.kind)
  edit plain = @objects[at]
  if class != plain.class {
    expect @world.set(plain.object, field, value) fails AccessError.wrong_class
    return
  }

  if @rng.chance(0.5) {
    @world.set(plain.object, field, value)
    plain.values[name] = value
  } else {
    expect @world.get(plain.object, field) == plain.value(name)
  }

  plain.is_outdated = false
}

fn Game.step(edit self) {
  at = @rng.below(max(@objects.size, 1))
  match if @objects.is_empty() { 0 } else { @rng.below(20) } {
    0..=2 => @spawn(@any_class())
    3 | 4 => {
      Plain { object, class, .. } = @objects.swap_remove(at)
      expect @world.remove(object) and not @world.has(object)
      expect @world.get(object, @fields(class)[0].1) fails AccessError.gone
      @gone.push(object)
    }
    5 => @install()
    6..=8 => if not @rules.is_empty() { @toggle(@rng.below(@rules.size)) }
    9 => {
      expect @world.catch_up() == @objects.count(plain => plain.is_outdated)
      for edit plain in @objects { plain.is_outdated = false }
    }
    else => @touch(at)
  }

  // Nothing but a removal ends a reference, and nothing revives one.
  expect @objects.all(plain => @world.has(plain.object))
  expect @gone.all(object => not @world.has(object))
  expect @world.size() == @objects.size
  expect @world.outdated_count() == @objects.count(plain => plain.is_outdated)
}

test "every kind of value is kept, and exactly the touched objects are converted" (seed: u64) {
  var game = Game(seed)
  for _ in 0..200 { game.step() }
  for plain in game.objects {
    expect game.world.class_of(plain.object) == game.world.class(plain.class)
    for (name, field) in game.fields(plain.class) {
      expect game.world.get(plain.object, field) == plain.value(name)
    }
  }
}
