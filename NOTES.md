# Notes

## Rules that must always hold
README.md's "Limits" and "Costs" give the exceptions that the owner has accepted.

1. An object has the same fields whether it's converted late or at once.
2. A reference or an id leads to the same object whatever mods come and go, and after a save and a load. Once that's removed it leads to nothing, and never to another.
3. Switching a mod off and on gives me back its fields exactly, unless it's reset in between. Switching it off gives back what its retypes hid, even a text that was too long to convert. But a later write to a retyped field wins, and the next switch converts it, in either direction.
4. Two mods that change one field incompatibly are refused. So two that retype it differently, or rename it differently, are never on together unless one needs the other, directly or through other mods.
5. A call that's refused changes nothing.
6. Applying a mod is quick however large my world is, because it touches no object. So is the first read or write after it, which makes room for one object and not for its whole class.
7. A mod that was accepted can't crash or hang the game later, when an object is converted. No join ever makes a text of more than 65,536 bytes, and no installed routine has more than 10,000 ops. Using a long text many times doesn't take memory for as many copies.
8. Saving and loading, at any moment and however often, changes no answer that later calls give about fields, mods or which objects are there. Neither converts an object or runs a routine.
9. A save that's cut short, has bytes added or has any one byte changed is refused.
10. No bytes can make loading, or the loaded world, crash or hang. A forged save only loads as a world that's within the limits, with no bad or overlong routine, and no mods on that conflict or lack their needs. It can't take memory just by claiming a huge count. No save under a megabyte takes more than about 5 s or 500 MB to load.
11. After a reset, the mod's own fields start as they would for objects that had never met it. So do those of the mods that need it. What was forgotten takes no room in later saves, and its memory is freed or used again.
12. A reset doesn't work out other mods' waiting first values, and doesn't change what they'll be.
13. A field or a class from another world never crashes the game, and never reaches a different field or class.

## Other rules that a user would notice

### Fields and routines
- An added field's first value comes from the object's fields as they were when the object first met the mod, even if nothing touched it then. An object that's spawned while the mod is on meets it at once, with the class's starting values. One that's spawned while it's off meets it when it next comes on.
- A routine reads another field by the name and kind that its own mod knows, whatever other mods have done to it. Its kinds are checked when its mod is installed.
- A retype's routines see only the value that they convert, and needn't be inverses.
- If a retyped field is changed and then set back, its hidden value doesn't return if another mod's routine read that value in between.
- Float arithmetic whose result isn't finite gives the routine's `otherwise`. `min` and `max` only choose an operand, which may be infinite, and choose the left one if either is a NaN.

### Installing and switching
- A mod's needs have to be installed before it, and on while it's on. Nothing is switched automatically.
- Switching on a mod that's on, or off one that's off, does nothing.
- Installing the very same mod again does nothing and counts toward no limit, and a different mod of that name is refused. The same mod names the same needs, in any order, and makes the same changes to each class, in the same order. So naming a need that it only had through another mod makes it different. Constants have to be exactly alike, so 0.0 isn't -0.0, and a NaN is a NaN.
- A mod can't be installed if it needs two mods that conflict over a class that it changes.

### Conflicts
- Two mods can rename or retype one field in the very same way, counting the changes of the mods that they need. A rename beside a retype is fine too.
- Only a mod's last name for a field counts as its rename, so a mod that renames a field and renames it back hasn't renamed it.
- Two mods that add a field alike still conflict, since each mod's data is its own. Switching off a mod that renamed a field is refused too, if that would give two fields one name.
- A conflict names a field and two mods. One over retypes gives the field's first name, and one over renames gives the last name that the two mods agree on.

### Resets
- A reset doesn't undo what a mod did to other fields. A value that was written to a field while the mod had retyped it stays, converted back, even if nothing has touched the object since.
- Objects that were waiting go on waiting after a reset. Resetting a mod that has no data does nothing.
- A save from before resets doesn't say which mods have been on, so all of its mods count as having been.

### Objects and saves
- An object has just one id, which never changes. Another spelling of it, as with a leading zero, finds nothing.
- A reference field keeps its value after that object is removed. `has` tells whether it's still there.
- Classes are listed in the order defined, mods in the order installed, and objects in an order that a load keeps.
- `catch_up` passes over an object that's up to date at most once after each switch or load.
- Texts that were shared stay shared through a save, but equal texts that scripts wrote one by one aren't merged. Up to 4,096 short texts from each routine are never freed, so that objects can share them, and a loaded world also keeps those of earlier sittings that its objects held.
- Damage to a save's first bytes may be reported as `not_a_save` or `unknown_format`. A save that's past a limit gets `past_limit`, which doesn't say which. A forged save that breaks another rule, or lists a mod twice, gets `damaged`.

### Other worlds
- A class, or one of the game's fields, is declared in the same way if the class has the same name, fields and starting values, at the same place in `class_names()`. A field that a mod adds or retypes also takes the very same mods of that class, installed in the same order, up to that one.
- A read or a write of any other field fails with `foreign_field`, and a spawn of any other class with `ForeignClass`.
