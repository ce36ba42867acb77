# Notes

## Open questions about the spec
- **What if a retyped field is written while its mod is off?** Restoring the mod's value exactly would throw that write away. Here the write wins: it's converted when the mod comes back on. If the field holds what it held when the mod went off, the mod's value comes back exactly.
- **Which changes to one field are incompatible?** Here, two different new names, or two different retypes, unless one mod needs the other and so builds on its change. A rename beside a retype is fine, and so is the very same change made by both. Two fields with one name are refused too, even if two mods add them alike, since each mod's data is its own.
- **Does removing a mod ever delete its data?** Here it doesn't. Removing a mod is switching it off.
- **Should a routine's memory be limited?** The spec gives no limit, so there's none. One routine can't blow a text up, but a hostile mod could chain dozens that each double it, and so use up memory when an object is converted. That's the one known exception to rule 6.

## Rules that must always hold
1. An object has the same fields whether it's converted late or at once.
2. A reference leads to the same object whatever mods come and go, and never to another one.
3. Switching a mod off and on gives me back its fields exactly.
4. Two mods that change one field incompatibly are refused, and a refusal changes nothing.
5. Applying a mod is quick however large my world is, because it touches no object. So is the first read or write after it, which makes room for one object and not for its whole class.
6. A mod that was accepted can't crash or hang the game later, when an object is converted.

## Other rules that a user would notice
- An added field's first value comes from the object's fields as they were when the object first met the mod, even if nothing touched it then. It isn't worked out again later.
- An object that's spawned while a mod is on gets that mod's first values from the class's starting values. One that's spawned while it's off gets them when the mod next comes on.
- A routine reads another field by the name and kind that its own mod knows, whatever other mods have done to it. Scripts look fields up by their current names.
- A retype's routines see only the value that they convert.
- A mod's needs have to be installed before it, and on while it's on. Nothing is switched automatically.
- Switching a mod off is refused if that would give two fields one name, which can happen when it had renamed one of them.
- Switching on a mod that's on, or off one that's off, does nothing. An installed mod can't be replaced, so an update is a new mod that needs the old one.
- Float arithmetic whose result isn't finite gives the routine's `otherwise`.
- A reference field keeps its value after that object is removed. `has` tells whether it's still there.
