# Notes

## Rules that must always hold
README.md gives the limits that the owner has accepted on rules 2, 3, 6 and 11.

1. An object has the same fields whether it's converted late or at once.
2. A reference leads to the same object whatever mods come and go, and never to another one.
3. Switching a mod off and on gives me back its fields exactly, unless it's reset in between. But a write to a retyped field while the mod is off wins, and is converted when it comes back on.
4. Two mods that change one field incompatibly are refused, and a refusal changes nothing. So two that retype it differently, or rename it differently, are never on together unless one needs the other.
5. Applying a mod is quick however large my world is, because it touches no object. So is the first read or write after it, which makes room for one object and not for its whole class. A rare pause while a list doubles is allowed.
6. A mod that was accepted can't crash or hang the game later, when an object is converted.
7. No join ever makes a text of more than 65,536 bytes, and no installed routine has more than 10,000 ops. Using a long text many times doesn't take memory for as many copies.
8. A text that was too long to convert comes back whole when the mod is switched off, unless the field has been changed since.
9. Saving and loading, at any moment and however often, changes no answer that later calls give about fields, mods or which objects are there. Neither converts an object or runs a routine.
10. An id taken before a save finds the same object in the loaded world, or nothing once it's removed, and never another.
11. No bytes can make loading, or the loaded world, crash or hang. A forged save only loads as a world that's within the limits, with no bad or overlong routine, and no mods on that conflict or lack their needs. It can't take memory just by claiming a huge count. No save under a megabyte takes more than about 5 s or 500 MB to load.
12. A save that's cut short, has bytes added or has any one byte changed is refused.
13. After a reset, the mod's own fields start as they would for objects that had never met it. So do those of the mods that need it. What was forgotten takes no room in later saves, and its memory is freed or used again.
14. A refused reset changes nothing.
15. A field or a class from another world never crashes the game, and never reaches a different field or class.
16. A reset doesn't work out other mods' waiting first values, and doesn't change what they'll be.

## Other rules that a user would notice
- An added field's first value comes from the object's fields as they were when the object first met the mod, even if nothing touched it then. It isn't worked out again, unless the mod is reset.
- An object that's spawned while a mod is on gets that mod's first values from the class's starting values. One that's spawned while it's off gets them when the mod next comes on.
- A routine reads another field by the name and kind that its own mod knows, whatever other mods have done to it. Scripts look fields up by their current names.
- If a retyped field has changed since a switch, the next switch converts its new value, in either direction. The routines needn't be inverses.
- If a retyped field is changed and then set back, its hidden value still returns, unless another mod's routine read that value in between.
- A retype's routines see only the value that they convert.
- A mod's needs have to be installed before it, and on while it's on. Nothing is switched automatically.
- Only a mod's last name for a field counts as its rename, so a mod that renames a field and renames it back hasn't renamed it.
- A conflict over retypes gives the field's first name, and one over renames gives the last name that the two mods agree on.
- A mod can't be installed if it needs two mods that conflict over a class that it changes.
- Two fields with one name are refused, even if two mods add them alike, since each mod's data is its own.
- Removing a mod is switching it off, and keeps its data until it's reset.
- A reset doesn't undo what a mod did to other fields. A value that was written to a field while the mod had retyped it stays, converted back, even if nothing has touched the object since.
- A save from before resets doesn't say which mods have been on, so all of its mods count as having been. A retype that they share is kept until each has been reset.
- Mods count toward the limits whether they're on, off or reset. Installing the very same mod again counts for nothing.
- Switching a mod off is refused if that would give two fields one name, which can happen when it had renamed one of them.
- Switching on a mod that's on, or off one that's off, does nothing. An installed mod can't be replaced, so an update is a new mod that needs the old one.
- Installing the very same mod again does nothing. That goes by what the mod declares, and not by what it comes to: naming a need that it only had through another mod makes it a different mod. Constants have to be exactly alike, so 0.0 isn't -0.0, and a NaN is a NaN.
- An object has just one id. Another spelling of it, as with a leading zero, finds nothing.
- Damage to a save's first bytes may be reported as not a save, or as an unknown format. A save that's past a limit is reported as that, without saying which. A forged save that breaks another rule, or lists a mod twice, is reported as damaged.
- Float arithmetic whose result isn't finite gives the routine's `otherwise`. `min` and `max` only choose an operand, which may be infinite, and choose the left one if either is a NaN.
- A reference field keeps its value after that object is removed. `has` tells whether it's still there.
