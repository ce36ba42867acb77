// An object runtime that lets mods add, rename and retype fields.

pub module

import ./values

pub type Kind = values.Kind
pub type Object = values.Object
pub type Value = values.Value
