# Notes

## Open questions about the spec
- **Who is a customer?** The spec doesn't say. Each folder directly inside the drop folder is taken
  to be one customer's. A manifest outside those folders gets a note and is never released.
- **May a link lead to the customer's own file?** The spec only forbids another customer's. No
  symbolic link is followed and no file with a second hard link is used, wherever they lead, since
  a link can be repointed at any moment. A manifest can name a shared file as `../fonts/Brand.otf`.
- **Does a checksum settle which of two matches is meant?** Here it doesn't: the operator is asked.
- **Is going back to earlier contents a new revision?** Here it is. After A, B and A again, the
  third is released too, or the shop would print B.

## Rules that must always hold
1. I never open a released job and find a file missing, or one whose size or checksum isn't the one
   that was given. That goes for files that other files list, too.
2. Nothing is released while it's still arriving. What's in the ready folder is what was checked,
   and it appears there whole.
3. When two files could be the one that's meant, I'm asked. The program never guesses.
4. No job ever holds another customer's file.
5. Each revision reaches the ready folder exactly once, even across a crash, and even if I've
   already taken it away.
6. Every waiting job has a note that says what's holding it up.
7. Nothing in the drop folder is ever changed or removed.
