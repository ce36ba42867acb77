// Why a world turns a call down. A call that fails has changed nothing.
import ./limits { Limit }
import ./routines { Flaw }

// A class, a mod, a switch or a reset that can't be accepted.
pub type Refusal =
  | class_exists(Text)
  | no_such_class(Text)
  | no_such_field(FieldName)
  | name_taken(FieldName)
  | unnamed_mod
  | mod_exists(Text)
  | not_installed(Text)
  | needs(Text)
  | needed_by(Text)
  | still_on(Text)
  | bad_routine(BadRoutine)
  | conflict(Conflict)
  | past_limit(Limit)

pub data FieldName { class: Text, field: Text }

// `at` is the op's position from 0, or the code's size for a flaw in how it ends.
pub data BadRoutine { name: FieldName, role: Role, at: Size, flaw: Flaw }

// Which argument of `Mod.add` or `Mod.retype` a routine was.
pub type Role = first | forward | back

// Two mods that can't be on together.
pub data Conflict { name: FieldName, first: Text, second: Text, clash: Clash }

pub table Clash | message: Str {
  same_name     | "each have a field of that name"
  renames       | "give it different names"
  retypes       | "convert it differently"
}

pub FieldName is Shown {
  fn text(self) -> Text { "{@class}.{@field}" }
}

pub Refusal is Shown {
  fn text(self) -> Text {
    match self {
      :class_exists(class) => "there's already a class named {class}"
      :no_such_class(class) => "there's no class named {class}"
      :no_such_field(name) => "the mod can't see a field named {name}"
      :name_taken(name) => "there's already a field named {name}"
      :unnamed_mod => "a mod needs a name"
      :mod_exists(mod) => "there's already a mod named {mod}"
      :not_installed(mod) => "the mod {mod} isn't installed"
      :needs(mod) => "the mod {mod} has to be switched on first"
      :needed_by(mod) | :still_on(mod) => "the mod {mod} has to be switched off first"
      :bad_routine(bad) => {
        "{bad.name}: the {bad.role.name} routine is wrong at op {bad.at}: {bad.flaw.message}"
      }
      :conflict(Conflict { name, first, second, clash }) => {
        "{name}: the mods {first} and {second} {clash.message}"
      }
      :past_limit(limit) => "{limit}"
    }
  }
}

pub table AccessError | message: Str {
  gone                | "the object has been removed"
  wrong_class         | "the field belongs to another class"
  wrong_kind          | "the field holds another kind of value"
  field_is_off        | "the field has been switched off or retyped since it was looked up"
  foreign_field       | "the field was looked up in another world"
}

pub AccessError is Shown {
  fn text(self) -> Text { @message }
}

// A class that this world hasn't declared.
pub data ForeignClass {}

pub ForeignClass is Shown {
  fn text(self) -> Text { "the class was defined in another world" }
}

// A class has room for 2^32 objects.
pub data Full {}

pub Full is Shown {
  fn text(self) -> Text { "the world has no room for another object" }
}

// Why some bytes can't be loaded.
pub table BadSave | message: Str {
  not_a_save      | "this isn't a saved world"
  unknown_format  | "the save is in a format that this version doesn't know"
  damaged         | "the save is damaged"
  past_limit      | "the save is past a limit on what a world can declare"
}

pub BadSave is Shown {
  fn text(self) -> Text { @message }
}
