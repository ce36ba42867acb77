// Why a world turns a call down. A call that fails has changed nothing.

// A class or a mod that can't be accepted.
pub type Refusal = class_exists(Text) | name_taken(FieldName)

pub data FieldName { class: Text, field: Text }

pub FieldName is Shown {
  fn text(self) -> Text { "{@class}.{@field}" }
}

pub Refusal is Shown {
  fn text(self) -> Text {
    match self {
      :class_exists(class) => "there's already a class named {class}"
      :name_taken(name) => "there's already a field named {name}"
    }
  }
}

pub table AccessError | message: Str {
  gone                | "the object has been removed"
  wrong_class         | "the field belongs to another class"
  wrong_kind          | "the field holds another kind of value"
}

pub AccessError is Shown {
  fn text(self) -> Text { @message }
}

// A world has room for 2^32 objects.
pub data Full {}

pub Full is Shown {
  fn text(self) -> Text { "the world has no room for another object" }
}
