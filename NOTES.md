# Notes

## Open questions about the spec
- **What if a reader declares a conflict after finishing the review?** The conflict wins. The
  review stops counting, its folder leaves the packet, and someone else reads the application.
- **Does a withdrawn reader's finished review still count?** Yes, and it stays in their packet.
- **Should the next reader see the notes of one who withdrew?** No, so that reviews stay
  independent. The notes are kept for the staff, who can pass them on.
- **How few is "few other packets"?** Fewer packets means heavier ones. A repair uses as few as it
  can find while keeping each within 10% above the average load. `--slack` changes that figure.
- **Where do page counts come from?** The staff list them. They aren't counted from the documents.

## Rules that must always hold
1. No packet holds an application with which its reader has a declared conflict.
2. Each application gets exactly the required number of different readers, or is reported short.
   It's only short when nobody else may read it.
3. A finished review is never reassigned to improve the balance.
4. Nothing that a reader has written is ever deleted or overwritten.
5. Only the documents meant for reviewers are copied into a packet.
6. When someone withdraws, nobody else loses an application because of it.
7. A preview changes nothing.
