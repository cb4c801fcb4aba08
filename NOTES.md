# Notes

## Open questions about the spec
- **May a member approve answers that don't fit together?** Not for now. They have to change one, or mark it "unsure". A true account that no layout can express, such as a skid or a third vehicle, has to be taken some other way.
- **May the agent answer for the member, as on the phone?** Not for now, so that "stated" in a statement always means that the member said it.
- **Which claims handler reads a statement?** Any handler reads any approved statement, since the spec doesn't assign claims.
- **Can an approved statement be withdrawn or erased?** Not for now, and so an account can't be deleted either. A correction is a new interview, and handlers see both.

## Rules that must always hold
1. Left and right mean the left and right of the vehicle that's named. Turning the junction on the map changes no conclusion.
2. My answers stay as I gave them. If they can't fit together I'm shown which ones, and only I can change them.
3. I'm only asked a follow-up question if it separates movements that still fit, and no movement that fits my answers is thrown away.
4. Whatever I didn't say is marked as an inference, and is inferred only if nothing else fits.
5. The statement blames nobody, and describes both vehicles in the same words.
6. Only I can approve my statement. What I approve is what I was shown, and it never changes afterward.
7. A claims handler reads nothing until I've approved it, and other members never read any of it.
