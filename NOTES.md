# Notes

## Open questions about the spec
- **What if a retyped field is written while its mod is off?** Restoring the mod's value exactly would throw that write away. Here the write wins: it's converted when the mod comes back on. If the field holds what it held when the mod went off, the mod's value comes back exactly.
- **Which changes to one field are incompatible?** Here, two different new names, or two different retypes, unless one mod needs the other and so builds on its change. A rename beside a retype is fine, and so is the very same change made by both. Two fields with one name are refused too, even if two mods add them alike, since each mod's data is its own.
- **Does removing a mod ever delete its data?** Here it doesn't. Removing a mod is switching it off.

## Rules that must always hold
1. An object has the same fields whether it's converted late or at once.
2. A reference leads to the same object whatever mods come and go, and never to another one.
3. Switching a mod off and on gives me back its fields exactly.
4. Two mods that change one field incompatibly are refused, and a refusal changes nothing.
5. Applying a mod is quick however large my world is, because it touches no object.
6. A mod that was accepted can't crash or hang the game later, when an object is converted.
