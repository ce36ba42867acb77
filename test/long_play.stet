// A long stretch of play, on a million objects of eight classes with 40 mods. It prints how long
// each part took, and a digest of everything that the scripts read.
//
// Each of 60 rounds switches a mod and runs ten frames. A frame runs scripts on a twentieth of the
// objects, and replaces a few. Every tenth round ends by reading every object, and every twentieth
// catches up first.
//
// Usage: long_play [OBJECTS [SPREAD]], where the game's ints start below SPREAD.
import outlive { Class, Field, Mod, Object, Op, Routine, Value, World }
import random { Rng }
import /support/creatures { to_float, to_int, to_text }
import /support/scripts { report, time_of }
import /support/shortcuts { field_named, toggle }

const class_count = 8
const mod_count = 40
const usual_count = 1_000_000
const usual_spread = 1000

// What the first version of the package gave, which moved whole rows and interpreted every op.
const usual_digest = 4_235_811_928_340_770_989

// The fields that one class's scripts keep between switches.
type Script {
  name: Field,
  friend: Field,
  level: Field,
  x: Field,
  // A field that a mod may have retyped and renamed.
  stat: Field,
  // An int that a mod has added, if there's one.
  bonus: Field?,
  // Every int and float of the game's that no mod has retyped.
  numbers: List<Field>,
}

type Game {
  world: World = World(),
  rng: Rng = random.new(1),
  spread: Int,
  classes: List<Class> = [],
  scripts: List<Script> = [],
  // In the order of spawning. Some have been removed.
  objects: List<Object> = [],
  digest: Int = 0,
}

fn main() {
  numbers = Env.args().map(arg => arg.to_int() else panic("the arguments are numbers"))
  count = numbers.get(0) else usual_count
  var game = Game { spread: numbers.get(1) else usual_spread }, times = Map<Text, Duration>()
  add_time(edit times, "setting up", () => game.set_up(count))
  for round in 1..=60 {
    add_time(edit times, "switches", () => game.switch_a_mod())
    active = List.filled_by(count.ceil_div(20), _ => game.any_object())
    for frame in 0..10 {
      add_time(edit times, if frame == 0 { "first frames" } else { "later frames" }, () => {
        game.run_scripts(active)
      })

      add_time(
        edit times,
        "removing and spawning",
        () => game.replace_objects(count.ceil_div(10_000)),
      )
    }

    if round % 20 == 0 {
      add_time(edit times, "catching up", () => game.note(game.world.catch_up()))
      add_time(edit times, "passes after that", () => game.read_all())
    } else if round % 10 == 0 {
      add_time(edit times, "passes that convert", () => game.read_all())
    }
  }

  for title, total in times { report(title, "{total.ms()} ms") }
  game.read_every_field_of_some()
  Console.print("digest {game.digest}")
  if numbers.is_empty() and game.digest != usual_digest { panic("the answers have changed") }
}

fn Game.set_up(edit self, count: Int) {
  for class in 0..class_count {
    names = List.filled_by(4 + 2 * class, at => "stat{at}")
    var fields: List<(Str, Value)> = [
      ("name", :text("Stranger {class}")),
      ("level", :int(1)),
      ("x", :float(0.0)),
      ("friend", :object(none)),
    ]

    for at, name in names {
      fields.push((name, if is_float_stat(at) { :float(1.5) } else { :int(at) }))
    }

    @classes.push(@world.define("Class{class}", fields))
  }

  @look_up_fields()
  for _ in 0..count { _ = @spawn() }
  for at in 0..count { @befriend(@objects[at]) }
  for number in 0..mod_count { @world.install(make_mod(number)) }
}

fn is_float_stat(at: Int) -> Bool { at % 3 == 2 }

// Adds a constant, an int and a text to three classes. Four mods in five also retype and rename a
// field of a fourth class.
fn make_mod(number: Int) -> Mod {
  var mod = Mod("mod{number}")
  constants: List<Value> = [:int(number), :float(0.5), :text("plain"), :bool(true)]
  mod.add(class_name(number), "gift{number}", Routine.constant(constants[number / 8 % 4]))

  bonus: List<Op> = [:field("level"), :push(:int(number + 2)), :multiply, :field("stat1"), :add]
  mod.add(class_name(number + 3), "bonus{number}", Routine(bonus, :int(0)))

  title: List<Op> = if number / 8 % 2 == 0 {
    [:field("name"), :push(:text(" of rank ")), :join, :field("level"), :to_text, :join]
  } else {
    [:push(:text("Tier ")), :field("stat0"), :push(:int(10)), :divide, :to_text, :join]
  }

  mod.add(class_name(number + 5), "title{number}", Routine(title, :text("")))
  stat = number / 8
  if stat >= 4 { return mod }

  (forward, back) = match stat {
    0 => (to_float(), to_int())
    1 => (scaling(:multiply), scaling(:divide))
    2 => (Routine([:input, :round, :to_int], :int(0)), to_float())
    else => (to_text(), to_int())
  }

  mod.retype(class_name(number + 6), "stat{stat}", forward, back)
  mod.rename(class_name(number + 6), "stat{stat}", "new_stat{stat}")
  mod
}

fn class_name(number: Int) -> Text { "Class{number % class_count}" }

fn scaling(op: Op) -> Routine { Routine([:input, :push(:int(100)), op], :int(0)) }

fn Game.switch_a_mod(edit self) {
  toggle(edit @world, "mod{@rng.below(mod_count)}")
  @look_up_fields()
}

fn Game.look_up_fields(edit self) { @scripts = @classes.map(class => script_for(@world, class)) }

fn script_for(world: World, class: Class) -> Script {
  names = world.field_names(class)
  bonus = names.first_where(name => name.starts_with("bonus"))
  numbers = names.filter(name => name.starts_with("stat") or name == "level" or name == "x")
  Script {
    name: field_named(world, class, "name"),
    friend: field_named(world, class, "friend"),
    level: field_named(world, class, "level"),
    x: field_named(world, class, "x"),
    stat: world.field(class, "new_stat0") else field_named(world, class, "stat0"),
    bonus: bonus.map(name => field_named(world, class, name)),
    numbers: numbers.map(name => field_named(world, class, name)),
  }
}

// Returns the position of an object's script, or none if the object has been removed.
inline fn Game.script_of(self, object: Object) -> Int? {
  @classes.find(try @world.class_of(object))
}

fn Game.any_object(edit self) -> Object { @objects[@rng.below(@objects.size)] }

fn Game.spawn(edit self) -> Object {
  class = @rng.below(class_count)
  object = @world.spawn(@classes[class])
  for number in @scripts[class].numbers {
    if number.kind == :int {
      @world.set_int(object, number, @rng.below(@spread))
    } else {
      @world.set_float(object, number, @rng.float() * 100.0)
    }
  }

  if @rng.below(20) == 0 {
    @world.set_text(object, @scripts[class].name, "Hero {@objects.size}")
  }

  @objects.push(object)
  object
}

fn Game.befriend(edit self, object: Object) {
  script = @script_of(object) else return
  @world.set_object(object, @scripts[script].friend, @any_object())
}

fn Game.replace_objects(edit self, count: Int) {
  for _ in 0..count {
    while not @world.remove(@any_object()) {}
    @befriend(@spawn())
  }
}

fn Game.run_scripts(edit self, active: [Object]) {
  var total = 0
  for object in active {
    script = @scripts[@script_of(object) else continue]
    level = @world.int(object, script.level)
    @world.set_float(object, script.x, @world.float(object, script.x) + 0.5)
    if script.stat.kind == :int {
      @world.set_int(object, script.stat, @world.int(object, script.stat) + 1)
    } else {
      @world.set_float(object, script.stat, @world.float(object, script.stat) + 0.25)
    }

    if script.bonus is some(bonus) { total += @world.int(object, bonus) }
    friend = @world.object(object, script.friend) else continue
    total += level + @world.int(friend, @scripts[@script_of(friend) else continue].level)
  }

  @note(total)
}

fn Game.read_all(edit self) {
  var total = 0
  for object in @objects {
    script = @scripts[@script_of(object) else continue]
    total += @world.int(object, script.level) + @world.text(object, script.name).size
  }

  @note(total)
}

// The scripts read few of the mods' fields, so this adds the rest to the digest.
fn Game.read_every_field_of_some(edit self) {
  @note(@world.outdated_count())
  for _ in 0..min(@objects.size, 2000) {
    object = @any_object()
    class = @world.class_of(object) else continue
    for name in @world.field_names(class) {
      shown = match @world.get(object, field_named(@world, class, name)) {
        :int(number) => "{number}"
        :float(number) => "{number}"
        :bool(truth) => "{truth}"
        :text(text) => text
        :object(other) => "{other is some(friend) and @world.has(friend)}"
      }

      for byte in "{name}={shown}".bytes { @note(byte) }
    }
  }
}

fn Game.note(edit self, number: Int) { @digest = @digest *% 1_000_003 +% number }

fn add_time<E>(edit times: Map<Text, Duration>, title: Str, work: fn() fails E) fails E {
  times.get_or_insert(title, 0s) += time_of(work)
}
