# Notes

## Open questions about the spec
- **Does "equal" merge records that are compared by value?** `a == b` on two records could mean one
  object or two with the same contents, so it's refused. `&a == &b` and equal pointers merge.
- **Does taking the address of a union's member require that member?** It's taken to. Any path that
  names a member requires it, even if the two members' bytes could have agreed.

## Rules that must always hold
1. Every fact that I stated is true of the bytes that I get.
2. Every object is aligned, and the image wastes no bytes between objects.
3. Two objects share bytes only if my facts make them one, or place one inside the other.
4. If my facts need two members of one union, I get a conflict and no image.
5. I'm told of a conflict only if there is one, and every fact that's shown is needed for it.
6. A run that ends in a conflict or a mistake leaves my files as they were.
