# Notes

## Open question
**Should a world's mods be limited?** Rule 11 doesn't fully hold without that. A load installs the save's mods, and installing costs more than in proportion to them:

| The save's mods | Its size | Loading it |
|-|-:|-|
| 200 that each need the last, and retype one field again | 12 KB | 0.02 s |
| 1,000 like that | 61 KB | 8 s, which grows with the cube or faster |
| 4,000 that each need the last | 50 KB | 640 MB, which grows with the square |
| One with a name of 50,000 bytes, and 1,000 fields | 81 KB | 250 MB, which grows with the product |

So a forged save of under a megabyte could stall a game for hours, or use up its memory, just as the same mods would from its mod folder. A game can build and save such a world today, so refusing it at the load would break rule 9, and the ticket gives no limit. I added none. Limits in `install` on the number of mods, their changes and the length of a name would settle it, and a load would get them with no more work.

## Rules that must always hold
1. An object has the same fields whether it's converted late or at once.
2. A reference leads to the same object whatever mods come and go, and never to another one.
3. Switching a mod off and on gives me back its fields exactly. But a write to a retyped field while the mod is off wins, and is converted when it comes back on.
4. Two mods that change one field incompatibly are refused, and a refusal changes nothing. So two that retype it differently, or rename it differently, are never on together unless one needs the other.
5. Applying a mod is quick however large my world is, because it touches no object. So is the first read or write after it, which makes room for one object and not for its whole class. A rare pause while a list doubles is allowed.
6. A mod that was accepted can't crash or hang the game later, when an object is converted.
7. No join ever makes a text of more than 65,536 bytes, and no installed routine has more than 10,000 ops. Using a long text many times doesn't take memory for as many copies.
8. A text that was too long to convert comes back whole when the mod is switched off, unless the field has been changed since.
9. Saving and loading, at any moment and however often, changes no answer that later calls give about fields, mods or which objects are there. Neither converts an object or runs a routine.
10. An id taken before a save finds the same object in the loaded world, or nothing once it's removed, and never another.
11. No bytes can make loading, or the loaded world, crash or hang (but see the open question). A forged save only loads as a world with no bad or overlong routine, and no mods on that conflict or lack their needs. It can't take memory just by claiming a huge count.
12. A save that's cut short, has bytes added or has any one byte changed is refused.

## Other rules that a user would notice
- An added field's first value comes from the object's fields as they were when the object first met the mod, even if nothing touched it then. It isn't worked out again later.
- An object that's spawned while a mod is on gets that mod's first values from the class's starting values. One that's spawned while it's off gets them when the mod next comes on.
- A routine reads another field by the name and kind that its own mod knows, whatever other mods have done to it. Scripts look fields up by their current names.
- If a retyped field has changed since a switch, the next switch converts its new value, in either direction. The routines needn't be inverses.
- If a retyped field is changed and then set back, its hidden value still returns, unless another mod's routine read that value in between.
- A retype's routines see only the value that they convert.
- A mod's needs have to be installed before it, and on while it's on. Nothing is switched automatically.
- Only a mod's last name for a field counts as its rename, so a mod that renames a field and renames it back hasn't renamed it.
- A conflict over retypes gives the field's first name, and one over renames gives the last name that the two mods agree on.
- A mod can't be installed if it needs two mods that conflict over a class that it changes.
- Two fields with one name are refused, even if two mods add them alike, since each mod's data is its own.
- Removing a mod is switching it off, and keeps its data.
- Switching a mod off is refused if that would give two fields one name, which can happen when it had renamed one of them.
- Switching on a mod that's on, or off one that's off, does nothing. An installed mod can't be replaced, so an update is a new mod that needs the old one.
- Installing the very same mod again does nothing. That goes by what the mod declares, and not by what it comes to: naming a need that it only had through another mod makes it a different mod. Constants have to be exactly alike, so 0.0 isn't -0.0, and a NaN is a NaN.
- An object has just one id. Another spelling of it, as with a leading zero, finds nothing.
- Damage to a save's first bytes is reported as not a save, or as an unknown format. A forged save that breaks a rule is reported as damaged.
- Float arithmetic whose result isn't finite gives the routine's `otherwise`. `min` and `max` only choose an operand, which may be infinite, and choose the left one if either is a NaN.
- A reference field keeps its value after that object is removed. `has` tells whether it's still there.
