# Notes

## Open questions
- **Which county's layout?** SPEC.md gives no columns or type codes, so the program defines its own.
- **Who owns the parcel before its first deed?** The index can't say. That deed's grantors are presumed to hold what they convey, and any rest belongs to an unknown owner.
- **What moves at a break?** Nothing moves from that grantor, even if they hold a smaller share. The deed's other grantors still convey theirs.

## Rules that must always hold
1. The owners' shares are exact fractions, and always total one.
2. A transfer from someone who doesn't hold that share is reported as a break, and costs no owner anything.
3. A release closes only the mortgage that it references, however similar the names on another. Every other mortgage is shown as open.
4. Two different names are one person only if I approved the alias.
5. No line of the index is silently dropped, or attached to the wrong document.
6. Every break and every open mortgage is on my list of documents to pull.
