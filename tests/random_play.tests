// Plays made-up mods on the model, on a world that converts late, and on one that converts at once.
import outlive { AccessError, Field, Kind, Mod, Object, Op, Routine, Value, World }
import random { Rng }
import /support/shortcuts { class_named, field_named, listed, look, pick, spawn, try_toggle, write }
import ./model {
  Change, Conversion, Form, Model, ModelField, ModelMod, fields_after, is_exactly, saga,
}

const classes = ["Thing", "Beast"]

fn code_of(conversion: Conversion, hero: Object) -> List<Op> {
  summon: List<Op> = [:skip_unless(2), :push(:object(hero)), :skip(1), :push(:object(none))]
  match conversion {
    :halve => [:input, :push(:int(2)), :divide]
    :triple => [:input, :push(:int(3)), :multiply]
    :seven => [:push(:int(7))]
    :widen | :parse_float => [:input, :to_float]
    :spell | :print | :say => [:input, :to_text]
    :cut | :parse | :count => [:input, :to_int]
    :quarter => [:input, :push(:float(4.0)), :divide]
    :append_one => [:input, :push(:text("1")), :join]
    :nine => [:push(:text("9"))]
    :lengthen => [:input, :push(:text(saga)), :join]
    :exceeds_three => [:push(:int(3)), :input, :less]
    :invert => [:input, :invert]
    :says_true => [:input, :push(:text("true")), :equal]
    :is_nobody => [:input, :push(:object(none)), :equal]
    :summon => [Op.input] + summon
    :same_object => [:input]
    :hero => [:push(:object(hero))]
    :describe => [
      :input,
      :push(:object(hero)),
      :equal,
      :skip_unless(2),
      :push(:text(saga)),
      :skip(1),
      :push(:text("orc")),
    ]
    :recognize => [Op.input, :push(:text(saga)), :equal] + summon
  }
}

pub data Game {
  model: Model,
  kinds: List<Kind>,
  late: World,
  at_once: World,
  objects: List<Object>,
  removed: List<Object> = [],
  // Every Field that a script has looked up in the late world, however long ago.
  kept: Map<Form, Field> = Map(),
}

fn Game.routine(self, conversion: Conversion, input: Op = :input) -> Routine {
  otherwise: Value = match conversion.to {
    :int => :int(-1)
    :float => :float(-1.0)
    :bool => :bool(false)
    :text => :text("")
    :object => :object(none)
  }

  code = code_of(conversion, @model.hero)
  Routine(code.map(op => if op is :input { input } else { op }), otherwise)
}

// There are few values, so that a field is often set back to one that it had.
fn Game.some_value(self, edit rng: Rng, kind: Kind) -> Value {
  is_odd = rng.chance(0.2)
  match kind {
    :int if is_odd => :int(pick(edit rng, [1 << 30, -(1 << 31), 1 << 32, Int.max_value()]))
    :int => :int(rng.below(9))
    :float if is_odd => :float(pick(edit rng, [-0.0, 1e19, F64.infinity(), 0.0 / 0.0]))
    :float => :float(F64(rng.below(17)) / 2.0)
    :bool => :bool(rng.chance(0.5))
    :text => :text(pick<Text>(edit rng, ["3", "9", "2.5", "orc", "true", saga, saga + "1"]))
    :object if is_odd => :object(@model.hero)
    :object => :object(@objects.get(rng.below(@objects.size + 1)))
  }
}

fn Game.kind_of(self, form: Form) -> Kind {
  if form.retypes.last() is some((forward, _)) { forward.to } else { @kinds[form.field] }
}

// `prepare` may do anything to the world that leaves no objects in its two classes.
fn Game.new<E>(prepare: fn(edit World) fails E) -> Game {
  var world = World(), changes = List<Change>(), kinds = List<Kind>()
  hero = world.spawn(world.define("Hero", []))
  starts: List<(Str, Value)> = [
    ("a", :int(5)),
    ("b", :float(2.5)),
    ("c", :text("4")),
    ("x", :bool(true)),
    ("y", :object(hero)),
  ]
  for class, fields in [starts, starts.reversed()] {
    _ = world.define(classes[class], fields)
    for (name, value) in fields {
      changes.push(:add(Form { class: classes[class], field: kinds.size }, name, :constant(value)))
      kinds.push(value.kind())
    }
  }

  prepare(edit world)
  model = Model { mods: [ModelMod { needs: Set(), changes }], on: Set.of([0]), hero }
  Game { model, kinds, late: world, at_once: world, objects: [] }
}

fn Game.invent_mod(edit self, edit rng: Rng) {
  var mod = Mod("{@model.mods.size}"), needs = Set.of([0])
  for other in 1..@model.mods.size {
    more = needs.union(@model.mods[other].needs).union(Set.of([other]))
    if rng.chance(0.25) and @model.allows(more) {
      needs = more
      mod.needs("{other}")
    }
  }

  // Mods crowd around the fields that others have retyped, where the hard cases are.
  retyped = @model.mods.flat_map(other => other.changes).filter_map(change => {
    if change is :retype(form) { form.field } else { none }
  })

  var changes = List<Change>(), named = Set<Int>()
  for _ in 0..rng.between(1, 3) {
    fields = fields_after(@model.changes(needs) + changes).values()
    popular = fields.filter(field => retyped.has(field.form.field))
    field =
      pick(edit rng, if rng.chance(0.5) and not popular.is_empty() { popular } else { fields })
    class = field.form.class
    kind = @kind_of(field.form)
    forward = pick(edit rng, Conversion.all.filter(conversion => conversion.from == kind))
    name = pick(edit rng, ["a", "b", "d", "e", "f", "g", "h", "i"])
    is_free = fields.all(other => other.name() != name or other.form.class != class)
    choice = rng.below(6)
    if choice < 2 and is_free {
      value = @some_value(edit rng, forward.to)
      first = if choice == 0 {
        Routine.constant(value)
      } else {
        @routine(forward, :field(field.name()))
      }

      mod.add(class, name, first)
      changes.push(
        :add(
          Form { class, field: @kinds.size },
          name,
          if choice == 0 { :constant(value) } else { :derived(field.form, forward) },
        )
      )
      named.add(@kinds.size)
      @kinds.push(forward.to)
    } else if choice == 2 and is_free and not named.has(field.form.field) {
      mod.rename(class, field.name(), name)
      changes.push(:rename(field.form.field, field.names + [copy name]))
      named.add(field.form.field)
    } else {
      back = pick(edit rng, Conversion.all.filter(way => way.from == forward.to and way.to == kind))
      mod.retype(class, field.name(), @routine(forward), @routine(back))
      changes.push(:retype(field.form.then(forward, back)))
    }
  }

  @model.mods.push(ModelMod { needs, changes })
  @late.install(mod)
  @at_once.install(mod)
}

fn Game.fields(self, class: Str) -> List<ModelField> {
  fields_after(@model.changes(@model.on)).values().filter(field => field.form.class == class)
}

fn Game.switch_a_mod(edit self, edit rng: Rng) {
  mod = rng.between(1, @model.mods.size - 1)
  is_allowed = @model.toggle(mod)
  expect try_toggle(edit @late, "{mod}") == is_allowed
  expect try_toggle(edit @at_once, "{mod}") == is_allowed
  _ = @at_once.catch_up()
  expect @at_once.outdated_count() == 0
  @keep_fields()
}

// Returns false if the reset is refused.
fn reset(edit world: World, mod: Int) -> Bool {
  world.reset("{mod}") catch _ { return false }
  true
}

fn Game.reset_a_mod(edit self, edit rng: Rng) {
  mod = rng.between(1, @model.mods.size - 1)
  is_allowed = @model.reset(mod)
  expect reset(edit @late, mod) == is_allowed and reset(edit @at_once, mod) == is_allowed
  expect @at_once.outdated_count() == 0
}

// A form has one Field, whatever it's called and however often its mod has been off.
fn Game.keep_fields(edit self) {
  for name in classes {
    class = class_named(@late, name)
    fields = @fields(name)
    expect @late.field_names(class) == fields.map(field => copy field.name())
    for field in fields {
      found = field_named(@late, class, field.name())
      expect @kept.get_or_insert(field.form, found) == found
    }
  }
}

fn Game.spawn(edit self, edit rng: Rng) {
  class = classes[rng.below(classes.size)]
  @model.spawn(class)
  @objects.push(spawn(edit @late, class))
  expect spawn(edit @at_once, class) == @objects.last()
}

fn Game.remove(edit self, at: Size) {
  _ = @model.objects.swap_remove(at)
  object = @objects.swap_remove(at)
  expect @late.remove(object) and @at_once.remove(object)
  @removed.push(object)
}

fn Game.compare(edit self, at: Size, field: ModelField) {
  expected = @model.objects[at].value(field.form)
  kept = @kept.get(field.form) else panic("it was looked up after the last switch")
  expect is_exactly(@late.get(@objects[at], kept), expected)
  expect look(edit @at_once, @objects[at], field.name()) is some(value)
    and is_exactly(value, expected)
}

fn Game.compare_all(edit self, at: Size) {
  for field in @fields(@model.objects[at].class) { @compare(at, field) }
}

fn Game.write(edit self, edit rng: Rng, at: Size, field: ModelField) {
  value = @some_value(edit rng, @kind_of(field.form))
  @model.objects[at].values[field.form] = value
  write(edit @late, @objects[at], field.name(), value)
  write(edit @at_once, @objects[at], field.name(), value)
}

// A Field that the object doesn't have now can neither read nor write.
fn Game.try_stale_fields(edit self, edit rng: Rng, at: Size) {
  class = @model.objects[at].class
  live = @fields(class).map(field => field.form)
  for form, field in @kept {
    if live.has(form) { continue }
    error: AccessError = if form.class == class { :field_is_off } else { :wrong_class }
    expect @late.get(@objects[at], field) fails (error)
    expect @late.set(@objects[at], field, @some_value(edit rng, field.kind)) fails (error)
  }
}

fn Game.step(edit self, edit rng: Rng) {
  choice = if @objects.size < 4 { 0 } else { rng.below(14) }
  at = rng.below(max(@objects.size, 1))
  match choice {
    0 => @spawn(edit rng)
    1 => @remove(at)
    2 => if @model.mods.size < 10 { @invent_mod(edit rng) }
    3 => _ = @late.catch_up(1)
    4 => @try_stale_fields(edit rng, at)
    5 | 6 => {
      @compare_all(at)
      @try_stale_fields(edit rng, at)
    }
    else => {
      fields = @fields(@model.objects[at].class)
      @write(edit rng, at, pick(edit rng, fields))
      for field in fields {
        if not field.form.retypes.is_empty() and rng.chance(0.3) { @write(edit rng, at, field) }
      }
    }
  }
}

// Only the late world is reloaded, so the other two show what it would have done otherwise.
fn Game.reload(edit self) {
  waiting = @late.outdated_count()
  @late = World.load(@late.save())
  expect @late.outdated_count() == waiting and @late.size() == @at_once.size()
  expect @late.class_names() == @at_once.class_names() and @late.mod_names() == @at_once.mod_names()
  expect @late.mod_names().all(mod => @late.is_on(mod) == @at_once.is_on(mod))
  expect @objects.all(object => @late.find(object.id()) == object)
  expect @removed.all(object => @late.find(object.id()) is none)
  for class in classes { expect listed(@late, class) == listed(@at_once, class) }
  @keep_fields()
}

pub fn play(seed: u64, reload_chance: F64 = 0.0, reset_chance: F64 = 0.0) -> Game {
  var game = Game((edit _) => {}), rng = random.new(seed), reloads = random.new(~seed)
  var resets = random.new(seed +% 1)
  game.keep_fields()
  for _ in 0..5 { game.invent_mod(edit rng) }
  switch_chance = pick(edit rng, [0.3, 0.6, 0.85])
  for _ in 0..150 {
    if rng.chance(switch_chance) { game.switch_a_mod(edit rng) } else { game.step(edit rng) }
    if resets.chance(reset_chance) { game.reset_a_mod(edit resets) }
    if reloads.chance(reload_chance) { game.reload() }
  }

  game
}

// Plays in a world that has held enough objects to keep a trail, on rows that lie far apart. Each
// frame visits the objects in the same order, so that the trail predicts it.
pub fn play_in_crowd(seed: u64, reloads: Bool = false) -> Game {
  var rng = random.new(seed)
  var game = Game((edit world) => {
    var crowd = List.filled_by(66_000, at => spawn(edit world, classes[at % 2]))
    rng.shuffle(edit crowd)
    for object in crowd { expect world.remove(object) }
  })

  game.keep_fields()
  for _ in 0..400 { game.spawn(edit rng) }
  for _ in 0..9 { game.invent_mod(edit rng) }
  for _ in 0..6 {
    for _ in 0..4 { game.switch_a_mod(edit rng) }
    while not game.model.changes(game.model.on).any(change => change is :retype(_)) {
      game.switch_a_mod(edit rng)
    }

    if reloads { game.reload() }
    fields = Map.of(classes, class => (copy class, game.fields(class)))
    for _ in 0..3 {
      for at in 0..game.objects.size {
        for field in fields.get(game.model.objects[at].class) else panic("no class") {
          game.compare(at, field)
          if rng.chance(0.1) { game.write(edit rng, at, field) }
        }
      }
    }

    game.remove(rng.below(game.objects.size))
    game.spawn(edit rng)
  }

  game
}

test "converting late gives the same fields as converting at once" (seed: u64) {
  var game = play(seed)
  for at in 0..game.objects.size { game.compare_all(at) }
}

test "saving and loading at any moment changes no later answer" (seed: u64) {
  set_time_limit(120s)
  var game = play(seed, reload_chance: each(0.03, 0.5))
  expect game.late.outdated_count() == play(seed).late.outdated_count()
  for at in 0..game.objects.size { game.compare_all(at) }
}

test "resets at any moment give the model's fields, with or without saves" (seed: u64) {
  set_time_limit(120s)
  reset_chance = each(0.1, 0.5)
  var games = [play(seed, reset_chance: reset_chance), play(seed, 0.1, reset_chance)]
  expect games[0].late.outdated_count() == games[1].late.outdated_count()
  for edit game in games {
    for at in 0..game.objects.size { game.compare_all(at) }
  }
}

fn expect_same(before: [(Text, Value)], after: [(Text, Value)]) {
  expect after.size == before.size
  for at, (name, value) in after {
    expect name == before[at].0 and is_exactly(value, before[at].1)
  }
}

fn snapshot(edit world: World, objects: [Object]) -> List<(Text, Value)> {
  objects.flat_map(object => {
    names = world.field_names(world.class_of(object) else panic("the object is gone"))
    names.map(name => (copy name, look(edit world, object, name) else panic("no field")))
  })
}

// This one has no use for the model, so it doesn't share any mistake in the rules for a retype.
test "any switches that end with the same mods on give back every field exactly" (seed: u64) {
  Game { late, objects, model, .. } = play(seed)
  var world = copy late, untouched = copy late, rng = random.new(seed), done = List<Int>()
  before = snapshot(edit untouched, objects)
  for _ in 0..12 {
    mod = rng.between(1, model.mods.size - 1)
    if try_toggle(edit world, "{mod}") { done.push(mod) }
    _ = world.catch_up(rng.below(4))
  }

  for mod in reverse done { expect try_toggle(edit world, "{mod}") }
  expect_same(before, snapshot(edit world, objects))
}

// Nor has this one, so it doesn't share any mistake about what's a mod's own.
test "a reset changes no field that scripts can see without that mod" (seed: u64) {
  Game { late, objects, model, .. } = play(seed, reset_chance: 0.03)
  var world = copy late, untouched = copy late, rng = random.new(seed)
  mod = rng.between(1, model.mods.size - 1)

  // A mod that had yet to be on would have inherited a retype that it shares.
  others = model.played.keys().filter(other => other != mod)
  if not reset(edit world, mod) or others.is_empty() { return }
  for _ in 0..20 {
    other = pick(edit rng, others)
    expect try_toggle(edit world, "{other}") == try_toggle(edit untouched, "{other}")
    if rng.chance(0.3) {
      expect_same(snapshot(edit untouched, objects), snapshot(edit world, objects))
    }
  }
}
