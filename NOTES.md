# Notes

## Open questions
SPEC.md is a brief. These are the choices in it that the owner is likeliest to want otherwise.

- **Who is a friend?** A server is one circle of friends. Anyone who can reach it may join, see
  every bed and raid it. There are no invitations, and no way to leave or to block someone.
- **What is returning?** Any move that's accepted: tending, planting, saving a layout or sending a
  raid. Logging in or looking isn't, so a player can read what happened before they're at risk again.
- **Is the lettuce part of the bed that a raid meets?** Yes, so what's planted afterward is safe from
  that raid. But a lettuce is eaten only once, so a raid may find that another got there first.

## Rules that must always hold
1. No saved bed shuts the snails out, and no bed with a way to the lettuce is refused for lacking one.
2. My raid meets the bed as it stood when I sent it, whatever its owner does afterward.
3. However long I'm away, and however many raid me, I lose at most 5 lettuces before I return.
4. A raid happens once, and not before its night. We both get the same replay, and our seeds.
5. Only I can change my layout or spend my seeds, and I can't spend more than I have.
6. Every snail takes its cheapest path, and slime never makes a path harder.
